test "a Text hashes as the Str that borrows it does" (text: Text) {
  expect text.hash() == text[..].hash()
}

test "small pairs and lists all have different hashes" {
  var pairs = Set<u64>(), lists = Set<u64>()
  for first in -20..20 {
    lists.add([first].list().hash())
    for second in -20..20 {
      pairs.add((first, second).hash())
      lists.add([first, second].list().hash())
    }
  }

  expect pairs.size == 40 * 40 and lists.size == 40 + 40 * 40
}

test "the order of a key's parts matters, when they're joined from the right" {
  expect (1, (2, 3)).hash() != (2, (1, 3)).hash()

  anagrams = ["least", "slate", "stale", "steal", "tales"]
  hashes = anagrams.map(word => {
    var hash: u64 = 0
    for letter in word.chars { hash = join(letter.hash(), hash) }
    hash
  })

  expect Set.of(hashes).size == anagrams.size
}

test "a number is its own hash, whatever its width" (n: u8) {
  expect [n.hash(), u16(n).hash(), u32(n).hash(), u64(n).hash()].all(hash => hash == n)
  expect [Int(n).hash(), i16(n).hash(), i32(n).hash(), Char(n).hash()].all(hash => hash == n)
  expect i8(-1).hash() == Int(-1).hash() and true.hash() != false.hash()
}

test "a text's size and each of its bytes change its hash" {
  var texts = Set<Text>()
  for size in 0..40 {
    texts.add("a".repeat(size))
    for at in 0..size {
      for other in ["b", "c", "A"] {
        texts.add("a".repeat(at) + other + "a".repeat(size - at - 1))
      }
    }
  }

  expect Set.of(texts.map(text => text.hash())).size == texts.size
}
