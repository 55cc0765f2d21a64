// The words and the signs of a typed line.
import unicode

// The text has only lower-case letters and digits, so it's safe to print back. `start` is where it
// begins in the line, in bytes.
pub data Word { text: Text, start: Size }

// Apostrophes and the word "the" are dropped, so "The Widow's" is the one word "widows".
pub fn words_of(line: Str) -> List<Word> {
  var words = List<Word>(), word = Word { text: "", start: 0 }

  // A word's letters are counted when it ends, which is quicker than one at a time.
  var bytes_read = 0
  for char in line.lower_ascii().chars {
    match char {
      '\'' | '’' | 'ʼ' => bytes_read += char.utf8_size()  // Unicode counts the last as a letter.
      _ if unicode.is_letter(char) or unicode.is_digit(char) => word.text.push_char(char)
      else => {
        bytes_read += word.text.size + char.utf8_size()
        add_word(edit words, replace(edit word, Word { text: "", start: bytes_read }))
      }
    }
  }

  add_word(edit words, word)
  words
}

fn add_word(edit words: List<Word>, take word: Word) {
  if word.text is not "" | "the" { words.push(word) }
}

// Whether these are just the words of the name.
pub fn are_words_of(name: Str, words: [Word]) -> Bool {
  wanted = words_of(name)
  wanted.size == words.size and every at, word in wanted { word.text == words[at].text }
}

// A sign counts however it's encoded, as a full-width "？" does for "?".
pub fn has_sign(line: Str, sign: Str) -> Bool { unicode.nfkc(line).contains(sign) }

// Returns where each equals sign begins, in bytes.
pub fn equals_signs(line: Str) -> List<Size> {
  var signs = List<Size>(), at = 0
  for char in line.chars {
    if char == '=' or (char.utf8_size() > 1 and has_sign("{char}", "=")) { signs.push(at) }
    at += char.utf8_size()
  }

  signs
}

expect words_of("The Widow’s＝A5")
  == [Word { text: "widows", start: 4 }, Word { text: "a5", start: 16 }]

expect equals_signs("a=b＝≠=") == [1, 3, 9]
