// The keys by which an answer finds its position.

// Puts in front of each name how often it has come before.
pub fn of(names: [Text]) -> List<Text> {
  claim result.size == names.size
  claim every later in 0..names.size {
    every earlier in 0..later { result[earlier] != result[later] }
  }

  // A key depends on no other name, so it outlasts edits to other lines.
  claim every at in 0..names.size {
    result[at] == "{names[..at].count_of(names[at])} {names[at]}"
  }

  prove every later in 0..names.size {
    every earlier in 0..later {
      "{names[..earlier].count_of(names[earlier])} {names[earlier]}"
        != "{names[..later].count_of(names[later])} {names[later]}"
    }
  } by {
    // Two of the same name differ in their counts.
    prove if names[earlier] == names[later] {
      names[..earlier].count_of(names[earlier]) < names[..later].count_of(names[later])
    }
  }

  List.filled_by(names.size, at => "{names[..at].count(it => it == names[at])} {names[at]}")
}

// The keys as they are, unless two are alike.
pub fn settled(wanted: [Text]) -> List<Text> {
  claim result.size == wanted.size
  claim every later in 0..wanted.size {
    every earlier in 0..later { result[earlier] != result[later] }
  }

  for later, key in wanted {
    if wanted[..later].has(key) { return of(wanted) }
  }

  wanted.list()
}

// A key that's made of some others. It's unlike any that `of` gives, and has all of their words.
pub fn joined(parts: [Text]) -> Text {
  counts = parts.map(it => "{it.cut(' ').0}+")
  "{counts.join("")} {parts.map(it => name(it)).join("\n")}"
}

// The key of the part of a job that's before a change, or else after it. The mark keeps the two
// apart even if the job and the change are worded alike.
pub fn of_part(job: Text, change: Text, is_before: Bool) -> Text {
  if is_before { "<{joined([change, job])}" } else { ">{joined([job, change])}" }
}

// A key's words, without its count.
pub fn name(key: Str) -> Text { key.cut(' ').1 else "" }

// The last line of a key's name, which is its position's own heading.
pub fn heading(key: Str) -> Text { name(key).lines().last() else "" }

// Whether each word of the key's name is somewhere in the text.
pub fn is_written_in(key: Str, text: Str) -> Bool {
  name(key).words().list().all(word => text.contains(word))
}

expect is_written_in("7 Aya\nICU RN, 2019", "- ICU RN,\n2019\nAya")
expect not is_written_in("0 ICU RN, 2019", "ICU RN, 2020")
expect of(["a", "b", "a", "0 a"]) == ["0 a", "0 b", "1 a", "0 0 a"]
expect joined(["1 Aya", "0 Leave"]) == "1+0+ Aya\nLeave"
expect settled(["1 a", "0 b"]) == ["1 a", "0 b"]
