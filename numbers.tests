test "unscramble undoes the scrambling" (n: u64) { expect scramble(unscramble(n)) == n }
