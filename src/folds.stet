// Which of an outline's rows are visible, and how to step through them. Nothing lists all the rows,
// since there can be millions.
import ./outline { Outline }

// A block's heading if `line` is none, and otherwise one of its lines. New output doesn't move it.
pub data Row { span: Size, line: Size? }

// Whether the row's line, if it has one, belongs to the block that it's shown under.
pub spec fn Row.fits(self, outline: Outline) -> Bool {
  outline.spans.get(@span) is some(span)
    and if @line is some(line) { span.start <= line < span.end }
}

pub type Direction = forward | backward

pub fn heading(outline: Outline, block: Size) -> Row {
  Row { span: outline.blocks[block].first_span, line: none }
}

pub fn Row.block(self, outline: Outline) -> Size { outline.spans[@span].block }

pub type Folds { is_all_open: Bool = false, choices: Map<Size, Bool> = Map() }

pub fn Folds.new() -> Folds { Folds {} }

// A nested console starts open, so that its commands are listed with the others.
pub fn Folds.is_open(self, outline: Outline, block: Size) -> Bool {
  @choices.get(block) else (@is_all_open or outline.blocks.get(block + 1)?.parent == block)
}

pub fn Folds.toggle(edit self, outline: Outline, block: Size) {
  @choices[block] = not @is_open(outline, block)
}

pub fn Folds.toggle_all(edit self) {
  @is_all_open = not @is_all_open
  @choices.clear()
}

pub fn Folds.reveal_row(edit self, outline: Outline, row: Row) {
  block = row.block(outline)
  var next = if row.line is none { outline.blocks[block].parent } else { some(block) }
  while next is some(id) {
    @choices[id] = true
    next = outline.blocks[id].parent
  }
}

fn Folds.shows_heading(self, outline: Outline, block: Size) -> Bool {
  var next = outline.blocks[block].parent
  while next is some(id) {
    if not @is_open(outline, id) { return false }
    next = outline.blocks[id].parent
  }

  true
}

// The first visible row of a span, for someone who enters it in this direction.
fn Folds.entry(self, outline: Outline, index: Size, direction: Direction) -> Row? {
  span = outline.spans[index]
  if not @shows_heading(outline, span.block) { return none }
  has_heading = outline.blocks[span.block].first_span == index
  has_lines = span.start < span.end and @is_open(outline, span.block)
  if has_lines and direction is :backward { return Row { span: index, line: span.end - 1 } }
  if has_heading { return Row { span: index, line: none } }
  if has_lines { Row { span: index, line: span.start } } else { none }
}

// The first visible row in this span or a later one.
pub fn Folds.first_from(self, outline: Outline, span: Size) -> Row? {
  claim if result is some(row) { row.fits(outline) }

  for index in span..outline.spans.size {
    if @entry(outline, index, :forward) is some(row) { return row }
  }

  none
}

// The last visible row before this span.
pub fn Folds.last_before(self, outline: Outline, span: Size) -> Row? {
  claim if result is some(row) { row.fits(outline) }

  for index in reverse 0..span {
    if @entry(outline, index, :backward) is some(row) { return row }
  }

  none
}

pub fn Folds.step(self, outline: Outline, row: Row, direction: Direction) -> Row? {
  claim if row.fits(outline) and result is some(next) { next.fits(outline) }

  span = outline.spans[row.span]
  match direction {
    :forward => {
      line = if row.line is some(current) { current + 1 } else { span.start }
      if line < span.end and @is_open(outline, span.block) { return Row { span: row.span, line } }
      @first_from(outline, row.span + 1)
    }
    :backward => match row.line {
      some(line) if line > span.start => Row { span: row.span, line: line - 1 }
      some(_) if heading(outline, span.block).span == row.span => heading(outline, span.block)
      else => @last_before(outline, row.span)
    }
  }
}

// The nearest visible heading beyond a row.
pub fn Folds.next_heading(self, outline: Outline, from: Row, direction: Direction) -> Row? {
  before = outline.blocks.partition_point(block => block.first_span < from.span)
  through = outline.blocks.partition_point(block => block.first_span <= from.span)
  if direction is :forward {
    for block in through..outline.blocks.size {
      if @shows_heading(outline, block) { return heading(outline, block) }
    }
  } else {
    for block in reverse 0..if from.line is none { before } else { through } {
      if @shows_heading(outline, block) { return heading(outline, block) }
    }
  }

  none
}
