test "a Text hashes as the Str that borrows it does" (text: Text) {
  expect text.hash() == text[..].hash()
}

test "small pairs and lists all have different hashes" {
  var pairs = Set<u64>(), lists = Set<u64>()
  for first in -20..20 {
    lists.add([first].list().hash())
    for second in -20..20 {
      pairs.add((first, second).hash())
      lists.add([first, second].list().hash())
    }
  }

  expect pairs.size == 40 * 40 and lists.size == 40 + 40 * 40
}

test "the order of a key's parts matters, when they're joined from the right" {
  expect (1, (2, 3)).hash() != (2, (1, 3)).hash()

  anagrams = ["least", "slate", "stale", "steal", "tales"]
  hashes = anagrams.map(word => {
    var hash: u64 = 0
    for letter in word.chars { hash = join(letter.hash(), hash) }
    hash
  })

  expect Set.of(hashes).size == anagrams.size
}

// Each step joins two neighbors, so the choices cover every way to bracket five parts.
test "different parts give different hashes, however the joins are nested" {
  steps = [each(0..4), each(0..3), each(0..2), 0]
  values: [u64; 3] = each([0, 1, 2], [0, 1 << 63, u64.max_value()])
  var hashes = Set<u64>()
  for key in 0..3.pow(5) {
    var parts = List.filled_by(5, at => values[key / 3.pow(at) % 3])
    for at in steps {
      second = parts.remove(at + 1)
      parts[at] = join(parts[at], second)
    }

    hashes.add(parts[0])
  }

  expect hashes.size == 3.pow(5)
}

test "a number is its own hash, whatever its width" (n: u8) {
  expect [n.hash(), u16(n).hash(), u32(n).hash(), u64(n).hash()].all(hash => hash == n)
  expect [Int(n).hash(), i16(n).hash(), i32(n).hash(), Char(n).hash()].all(hash => hash == n)
  expect i8(-1).hash() == Int(-1).hash() and true.hash() != false.hash()
}

test "a text's size and each of its bytes change its hash" {
  var texts = Set<Text>()
  for size in 0..40 {
    texts.add("a".repeat(size))
    for at in 0..size {
      for other in ["b", "c", "A"] {
        texts.add("a".repeat(at) + other + "a".repeat(size - at - 1))
      }
    }
  }

  expect Set.of(texts.map(text => text.hash())).size == texts.size
}
