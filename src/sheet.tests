import ./article { Paragraph, Position }
import ./samples { interview, pulled, trimmed }
import ./transcript { Span }

fn sheet_for(paragraphs: [Paragraph]) -> Text {
  var written = Article.new()
  _ = written.replace(Position {}, Position {}, paragraphs)
  render("dam", written, WordList.standard())
}

// Returns the contents of each element that has this tag.
fn elements(page: Str, tag: Str) -> List<Str> {
  page.split_text("<{tag}>")[1..].map(rest => rest.cut_text("</{tag}>").0)
}

test "a quotation is paired with its citation, its warning and the turns around it" {
  var quoted = pulled("Q: Is it safe?\n[01:05] ANA: It is not safe. Sorry.\nQ: Oh.", 3, 7)
  quoted.cut(5)
  quoted.set_addition(6, "quite")
  var paragraph = Paragraph.of_prose("Ana said ")
  paragraph.append(Paragraph.of_quotation(quoted))
  page = sheet_for([Paragraph.of_prose("Lead"), Paragraph.of_prose(""), paragraph])

  expect elements(page, "h2") == ["1. Paragraph 2 · ANA, ana.txt line 2, at 01:05"]
  expect page.contains("Ana said <q>“It is … [quite] safe.”</q>") and page.contains("removes “not”")
  expect page.contains("ANA:</span> <mark>It is</mark> <del>not</del> <mark>safe.</mark> Sorry.")
  expect page.contains("Q:</span> Is it safe?") and page.contains("Q:</span> Oh.")
  expect elements(page, "small") == ["line 1", "line 2, at 01:05", "line 3"]
}

test "the context is fifty words each way, out to whole sentences" {
  sentences = List.filled_by(100, n => "This is s{n}.").join(" ")
  page = sheet_for([Paragraph.of_quotation(pulled("ANA: {sentences}", 150, 153))])
  expect page.contains("</span> This is s33.") and page.contains("This is s67.</p>")
}

test "every quotation is there as it's printed, with just its words marked" (cuts: List<List<u8>>) {
  speech = "ANA: a b c.\nQ: d\nANA: e f g."
  quotations = cuts.first_items(8).map(each => trimmed(speech, each.map(cut => Int(cut) % 6)))
  page = sheet_for(quotations.map(quoted => Paragraph.of_quotation(quoted)))
  sections = elements(page, "section")
  expect sections.size == quotations.size
  for at, section in sections {
    printed = quotations[at].text()
    expect elements(section, "q") == [printed]
    expect "“{elements(section, "mark").join(" … ")}”" == printed
  }
}

test "long prose beside a quotation is cut at a word" {
  var paragraph = Paragraph.of_prose("First {"before ".repeat(20)}")
  paragraph.append(Paragraph.of_quotation(trimmed("ANA: Yes.")))
  paragraph.append(Paragraph.of_prose("{" after".repeat(20)} last"))
  expect sheet_for([paragraph])
    .contains(">{"before ".repeat(14)}<q>“Yes.”</q>{" after".repeat(16)}<")
}

test "quotations that were typed by hand are listed as having no source" {
  page = sheet_for([Paragraph.of_prose(`A 6" pipe “burst” and "sank," she said, “for good`)])
  expect elements(page, "q") == ["“burst”", "&quot;sank,&quot;", "“for good"]
  expect page.count("no source") == 3
}

test "a transcript can't put markup in the sheet" {
  page = sheet_for([Paragraph.of_quotation(trimmed("<A>: <script>x</script>"))])
  expect not page.contains("<script>") and not page.contains("<A>")
}

test "words that were given to someone else have both names, and each note is shown once" {
  var source = interview("Q: Well? It [sighs] leaked.\nAna: Badly. [pause] Why?").into_owned()
  source.give([1, 2], "ANA")
  source.give([4], "<Q>")
  page = sheet_for([
    Paragraph.of_quotation(Quotation.pull(Frozen.of(source), 1, Span { from: 1, to: 4 })),
  ])
  expect elements(page, "h2") == ["1. Paragraph 1 · Ana (in the file: Q) / Ana, ana.txt line 1"]
  expect page.split_text("class='speaker'>")[1..].map(rest => rest.cut_text("</p>").0) == [
    "Q:</span> Well?",
    "Ana (in the file: Q):</span> <mark>It</mark> (sighs) <mark>leaked.</mark>",
    "Ana:</span> <mark>Badly.</mark> (pause)",
    "&lt;Q&gt; (in the file: Ana):</span> Why?",
  ]
}
