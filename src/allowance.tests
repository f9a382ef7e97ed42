expect Allowance.read("2=1") == Allowance { stage: 1, codes: [1] }
expect Allowance.read("3=125,24,24") == Allowance { stage: 2, codes: [125, 24, 24] }
expect Allowance.read("010={"0".repeat(30)}10") == Allowance { stage: 9, codes: [10] }

test "each number has to be in range" {
  huge = "9".repeat(30)
  expect Allowance.read(each("0=1", "1=0", "1=126", "1=1,127", "1=257", "1={huge}", "{huge}=1"))
    is none
}

test "no part may be missing or extra" {
  expect Allowance.read(each("", "1", "=", "1=", "=1", "1=1,", "1=,1", "1=1,,2", "1=1=1", "1,2=1"))
    is none
}

test "each number is digits alone" {
  number = each("+1", "-1", " 1", "1 ", "1\n", "1.0", "1e1", "0x1", "1_0", "1-3", "١")
  expect Allowance.read(each("{number}=1", "1={number}", "1=2,{number}")) is none
}

test "an allowance is read as it's written" (given: Allowance) {
  expect Allowance.read("{given}") == given
}

test "a stage's codes add up, and are its alone" {
  allowances = [
    Allowance { stage: 0, codes: [3, 24] },
    Allowance { stage: 1, codes: [125] },
    Allowance { stage: 0, codes: [5, 5] },
  ]

  for stage in 0..3 {
    for code in 0..=255 {
      is_given = (stage, code) is (0, 3 | 5 | 24) | (1, 125)
      expected: Status = if is_given { :allowed(u8(code)) } else { :exited(u8(code)) }
      expect exit_status(allowances, stage, u8(code)) == expected
    }
  }
}
