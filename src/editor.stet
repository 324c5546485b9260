// An article with its transcripts and a cursor, and the commands that edit them. It knows nothing
// of keys or the screen.
import unicode
import ./article { Article, Paragraph, Position }
import ./clipboard { Clipping }
import ./cursors { Cursor }
import ./editing
import ./following { Conflict }
import ./graphemes
import ./history { Change, History, Version }
import ./matching { Replacement }
import ./plain_text
import ./quotation { Quotation }
import ./replacing { Tally }
import ./sources { Sources }
import ./transcript { Transcript }
import ./trimming { Spot }

pub type Command =
  | write(Text)
  | quote(Quotation)
  | new_paragraph
  | erase_back
  | erase_forward
  | restore_cut
  | restore_original
  | take_out
  | put_back
  | left
  | right
  | word_left
  | word_right
  | start
  | end
  | next_quotation
  | previous_quotation

pub type Editor {
  pub readonly article: Article,
  pub readonly transcripts: List<Frozen<Transcript>>,
  pub readonly cursor: Cursor = Cursor {},
  // Goes up whenever the article or a transcript changes.
  pub readonly revision: Int = 0,
  history: History = History.new(),
  clipboard: Clipping? = none,
}
  // Saving goes by the revision, so a change that didn't raise it would be lost.
  claim every method {
    @revision > old @revision
      or (@revision == old @revision
        and identical(@article, old @article)
        and identical(@transcripts, old @transcripts))
  }

pub fn Editor.new(
  take article: Article,
  take transcripts: List<Frozen<Transcript>> = [],
) -> Editor {
  Editor { article, transcripts }
}

pub fn Editor.paragraph(self) -> read Paragraph {
  @article.paragraphs[@cursor.position.paragraph].value
}

// Returns the quotation that the cursor is inside.
pub fn Editor.quotation(self) -> read Quotation? { @cursor.quotation(@article) }

// Returns the quotation that the cursor is at or has last passed in its paragraph, or else the
// paragraph's first.
pub fn Editor.nearby_quotation(self) -> read Quotation? {
  for offset in reverse 0..=@cursor.position.offset {
    if @paragraph().quotation_at(offset) is some(quoted) { return quoted }
  }

  @paragraph().quotations.first()?.value
}

// Fails with a trimming.Refusal, and then changes nothing.
pub fn Editor.apply(edit self, command: Command) {
  (before, change) = (@version(), @change_for(command))
  @run(command)
  @record(before, change)
}

// A move only changes the article by finishing a word.
fn Editor.change_for(self, command: Command) -> Change {
  match command {
    :write(text) if text.char_count() == 1 and text != " " => :letter
    :left | :right | :word_left | :word_right | :start | :end => :finished_word
    :next_quotation | :previous_quotation => :finished_word
    :new_paragraph if @cursor.inside is not none => :finished_word
    else => :command
  }
}

// `target` has to be a place in the article as it is now.
pub fn Editor.move_to(edit self, target: Cursor) {
  before = @version()
  @go(target)
  @record(before, :finished_word)
}

// Treats the word that's being typed in a quotation as finished, which may restore it.
pub fn Editor.finish_typing(edit self) {
  before = @version()
  @settle()
  @record(before, :finished_word)
}

// Gives some words of the transcript at `index` to the speaker with this name. Fails with a
// Conflict, and then changes nothing.
pub fn Editor.correct(edit self, index: Size, words: [Size], typed: Str) {
  claim following.is_same_article(@article, old @article)
  claim if @revision != old @revision {
    every paragraph in @article.paragraphs {
      following.is_up_to_date(paragraph.value, @transcripts[index].value)
    }
  }

  claim if @revision == old @revision { identical(self, old self) }
  claim if fails { @revision == old @revision }
  claim @transcripts.size == (old @transcripts).size and every at in 0..@transcripts.size {
    if at != index { identical(@transcripts[at], (old @transcripts)[at]) }
  }

  name = unicode.words(plain_text.one_line(typed)).join(" ")
  if plain_text.as_typed(name).is_blank() { return }
  var source: Transcript = copy @transcripts[index].value
  source.give(words, name)
  if source.has_same_speakers(@transcripts[index].value) { return }

  var corrected = Sources.new(Frozen.of(source))
  followed = following.in_article(@article, edit corrected)
  if @clipboard is some(clipping) and clipping.is_split_by(edit corrected, @transcripts) {
    fail Conflict.taken_out
  }

  before = @version()
  (@article, @transcripts[index]) = (followed, corrected.current)
  @revision += 1
  @record(before, :command)
}

// However many matches there are, replacing them is one edit.
pub fn Editor.replace_all(edit self, replacement: Replacement) -> Tally {
  claim replacing.keeps_all_speech(old @article, @article)
  claim identical(@transcripts, old @transcripts) and identical(@clipboard, old @clipboard)
  claim if result.replaced == 0 { identical(self, old self) } else { @revision > old @revision }

  (replaced, tally) = replacing.in_article(@article, replacement)
  if tally.replaced == 0 { return tally }

  moved = replacement.moved(@paragraph().text, @cursor.position.offset)
  before = @version()
  if @quotation() is some(quoted) and @cursor.inside is some(spot) {
    @cursor.inside = replacing.moved_spot(quoted, spot, replacement)
  }

  @article = replaced
  @cursor.position.offset = graphemes.boundary(@paragraph().text, moved)
  @revision += 1
  @record(before, :command)
  tally
}

fn Editor.version(self) -> Frozen<Version> {
  Frozen.of(Version {
    article: @article,
    transcripts: @transcripts,
    cursor: @cursor,
    revision: @revision,
  })
}

// Makes whatever has changed since `before` one step of the history.
fn Editor.record(edit self, take before: Frozen<Version>, change: Change) {
  if @revision != before.revision { @history.record(before, change) }
}

pub fn Editor.undoes_correction(self) -> Bool {
  @history.past.last() is some(earlier) and @has_other_speakers(earlier.value)
}

pub fn Editor.redoes_correction(self) -> Bool {
  @history.future.last() is some(later) and @has_other_speakers(later.value)
}

fn Editor.has_other_speakers(self, version: Version) -> Bool {
  any at in 0..@transcripts.size {
    not @transcripts[at].has_same_speakers(version.transcripts[at].value)
  }
}

pub fn Editor.undo(edit self) { @return_to(@history.undo(@version()) else return) }

pub fn Editor.redo(edit self) { @return_to(@history.redo(@version()) else return) }

fn Editor.return_to(edit self, version: Frozen<Version>) {
  (@article, @transcripts, @cursor) = (version.article, version.transcripts, version.cursor)
  @revision += 1
}

fn Editor.run(edit self, command: Command) {
  match command {
    :write(text) => @write(text)
    :quote(passage) => @quote(passage)
    :new_paragraph => if @cursor.inside is none { @write("\n") } else { @step_out() }
    :erase_back => @erase(@cursor.to_left(@article), trimming.erase_back)
    :erase_forward => @erase(@cursor.to_right(@article), trimming.erase_forward)
    :restore_cut => @trim(trimming.restore_cut)
    :restore_original => @trim(trimming.restore_original)
    :take_out => @take_out()
    :put_back => @put_back()
    :left => @go(@cursor.to_left(@article))
    :right => @go(@cursor.to_right(@article))
    :word_left => {
      @go(@cursor.to_left(@article))
      while not @cursor.is_at_word_edge(@article) { @go(@cursor.to_left(@article)) }
    }
    :word_right => {
      @go(@cursor.to_right(@article))
      while not @cursor.is_at_word_edge(@article) { @go(@cursor.to_right(@article)) }
    }
    :start => @go(Cursor {})
    :end => @go(Cursor { position: @article.end() })
    :next_quotation => @go(@cursor.to_next_quotation(@article) else return)
    :previous_quotation => @go(@cursor.to_previous_quotation(@article) else return)
  }
}

// Adds a passage to the quotation that the cursor is inside, or else makes a new one of it.
fn Editor.quote(edit self, passage: Quotation) {
  if @cursor.inside is none { return @insert([Paragraph.of_quotation(passage)]) }
  @trim((edit quoted, spot) => trimming.include(edit quoted, spot, passage))
}

fn Editor.write(edit self, text: Str) {
  if @cursor.inside is not none {
    return @trim(
      (edit quoted, spot) => trimming.insert(edit quoted, spot, plain_text.one_line(text))
    )
  }

  // Blank lines are dropped, since paragraphs are always shown and printed with one between them.
  lines = plain_text.lines(text)
  var paragraphs = List<Paragraph>()
  for index, line in lines {
    if index == 0 or index == lines.size - 1 or not line.is_empty() {
      paragraphs.push(Paragraph.of_prose(line))
    }
  }

  @insert(paragraphs)
}

// Moves the quotation that the cursor is inside, or else the rest of the paragraph, to the
// clipboard.
fn Editor.take_out(edit self) {
  @settle()
  from = @cursor.position
  to = if @cursor.inside is none {
    Position { ..from, offset: @paragraph().text.size }
  } else {
    @cursor.after_quotation()
  }

  if from == to { return }
  @clipboard = Clipping.new(@paragraph().slice(from.offset, to.offset))
  @replace(from, to, [])
}

fn Editor.put_back(edit self) {
  clipping = @clipboard else return
  taken = clipping.to_put_back(@transcripts) else fail trimming.Refusal.two_speakers
  @step_out()
  @insert([taken])
}

fn Editor.insert(edit self, paragraphs: [Paragraph]) {
  if paragraphs is [only] and only.text.is_empty() { return }
  @replace(@cursor.position, @cursor.position, paragraphs)
}

fn Editor.replace(edit self, from: Position, to: Position, paragraphs: [Paragraph]) {
  end = @article.replace(from, to, paragraphs)
  offset = graphemes.boundary(@article.paragraphs[end.paragraph].text, end.offset)
  @cursor = Cursor { position: Position { ..end, offset } }
  @revision += 1
}

// Erases what's between the cursor and the next place to one side. If that's a quotation mark, the
// cursor just steps over it.
fn Editor.erase<E>(
  edit self,
  beside: Cursor,
  in_quotation: fn(edit Quotation, Spot) -> Spot fails E,
) {
  match (@cursor.inside, beside.inside) {
    (none, none) => if beside.position != @cursor.position {
      @replace(min(@cursor.position, beside.position), max(@cursor.position, beside.position), [])
    }
    (some(_), some(_)) => @trim(in_quotation)
    else => @go(beside)
  }
}

// Changes the quotation that the cursor is inside.
fn Editor.trim<E>(edit self, change: fn(edit Quotation, Spot) -> Spot fails E) {
  spot = @cursor.inside else fail trimming.Refusal.not_in_quotation
  before = @quotation() else panic("a cursor with a spot is at a quotation")
  var quoted: Quotation = copy before
  inside = change(edit quoted, spot)
  if editing.is_edit(before, quoted) {
    moved = editing.release(edit quoted, inside)
    @put_quotation(quoted, moved)
  } else {
    @cursor.inside = inside
  }
}

fn Editor.put_quotation(edit self, take quoted: Quotation, inside: Spot) {
  position = @cursor.position
  _ = @article.replace(position, @cursor.after_quotation(), [Paragraph.of_quotation(quoted)])
  @cursor = Cursor { position, inside }
  @revision += 1
}

fn Editor.settle(edit self) {
  spot = @cursor.inside else return
  before = @quotation() else panic("a cursor with a spot is at a quotation")
  settled = editing.finished(before) else return
  @put_quotation(settled, trimming.nearest(settled, spot))
}

fn Editor.go(edit self, target: Cursor) {
  if target.position != @cursor.position or target.inside?.gap != @cursor.inside?.gap { @settle() }

  @history.end_word()
  @cursor = target
  if @quotation() is some(quoted) and target.inside is some(spot) {
    @cursor.inside = trimming.nearest(quoted, spot)
  }
}

fn Editor.step_out(edit self) {
  if @cursor.inside is not none { @go(Cursor { position: @cursor.after_quotation() }) }
}

// One undo takes back a whole replacement, and one redo makes it again.
pub fn replacing_is_one_edit(before: Editor, replacement: Replacement) -> ProofOnly<Bool> {
  claim result

  var replaced = copy before
  tally = replaced.replace_all(replacement)
  var undone = copy replaced
  undone.undo()
  var redone = copy undone
  redone.redo()
  proof_only(
    tally.replaced == 0 or (is_same_version(undone, before) and is_same_version(redone, replaced))
  )
}

spec fn is_same_version(a: Editor, b: Editor) -> Bool {
  identical(a.article, b.article)
    and identical(a.transcripts, b.transcripts)
    and a.cursor == b.cursor
}
