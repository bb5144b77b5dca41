// Reads a word in quotes, which Newick and NEXUS write alike.
import scan { Scanner }

// The opening quote has to be next. The word is returned without its quotes.
pub fn read_quoted(edit input: Scanner) -> Text fails scan.ParseError {
  opening = input.offset()
  quote = "{input.next() else panic("a quote is next")}"
  var word = ""
  loop {
    word.add(input.eat_until_text(quote))
    if not input.eat(quote) { fail input.error_at(opening, "This quote is never closed.") }

    // Inside quotes, a quote of the same kind is written twice.
    if not input.eat(quote) { return word }
    word.add(quote)
  }
}
