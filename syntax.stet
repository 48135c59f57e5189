// Directives as an operator types them, separated by semicolons or line breaks:
//
//   [COMPONENT=]LEVEL [STEP [then STEP …]] [for DURATION | until TIME]
//   limit [COMPONENT=]LEVEL
//
// A STEP is [in OPERATION] [where FIELD=VALUE [and …]], with at least one of the two.
//
// Parsing takes about a tenth longer if the functions that are marked inline aren't.

part of directive

// Anything else needs quotes. That keeps `db.*`, `'acme'` and `a,b` from being taken literally, and
// then silently matching nothing.
const bare = ascii_set_where(
  c => c is 'a'..='z' | 'A'..='Z' | '0'..='9' | '_' | '-' | '.' | '/' | ':' | '@' | '+'
)

const blanks = ascii_set(" \t\r")
const terminators = ascii_set(";\n")

// Prints what `parse` reads. An expiry outside the years 0 to 9999 prints as the nearest one
// inside.
Directive is Shown {
  fn text(self) -> Text {
    var line = if @is_limit { "limit " } else { "" }
    if not @component.is_empty() { line.add("{spell(@component)}=") }
    line.add(@level.name)
    for at in 0..=@later_steps.size {
      if at > 0 { line.add(" then") }
      @step(at).print(edit line)
    }

    if @expires is some(expiry) { line.add(" until {time.format(expiry)}") }
    line
  }
}

fn StepView.print(self, edit line: Text) {
  if not @operation.is_empty() { line.add(" in {spell(@operation)}") }
  for at, (name, value) in @fields {
    line.add(" {if at == 0 { "where" } else { "and" }} {spell(name)}={spell(value)}")
  }
}

fn spell(word: Str) -> Text {
  if not word.is_empty() and word.bytes.all(byte => bare.has(byte)) {
    word
  } else {
    json.quote(word)
  }
}

// A duration counts from `now`.
pub fn parse(text: Str, now: Moment) -> List<Directive> fails ParseError {
  claim terminates
  claim never panics

  var scanner = scan.new(text), directives = List<Directive>()
  while not scanner.is_at_end() {
    decreases scanner.remaining()

    if not is_at_terminator(edit scanner) { directives.push(read_directive(edit scanner, now)) }
    if not (scanner.eat(";") or scanner.eat("\n") or scanner.is_at_end()) {
      fail scanner.error("expected the end of the directive, or a clause that can come next")
    }
  }

  directives
}

fn read_directive(edit scanner: Scanner, now: Moment) -> Directive {
  claim scanner.remaining() <= old scanner.remaining()

  is_limit = eat_limit(edit scanner)
  (component, level) = read_setting(edit scanner)
  if is_limit {
    require_end_of_limit(edit scanner)
    return Directive { component, level, is_limit }
  }

  (operation, fields, later_steps) = read_steps(edit scanner)
  expires = read_expiry(edit scanner, now)
  Directive { component, operation, fields, later_steps, level, expires }
}

fn require_end_of_limit(edit scanner: Scanner) {
  claim scanner.remaining() <= old scanner.remaining()

  if not is_at_terminator(edit scanner) {
    fail scanner.error("a limit ends at its level, and takes no in, where, for or until")
  }
}

// Reads [COMPONENT=]LEVEL.
inline fn read_setting(edit scanner: Scanner) -> (Text, Verbosity) {
  claim scanner.remaining() <= old scanner.remaining()

  var start = scanner.offset(), word = read_word(edit scanner, "a component or a level")
  var component = ""
  if eat_equals(edit scanner) {
    component = word
    start = scanner.offset()
    word = read_word(edit scanner, "a level")
  }

  level = Verbosity.from_name(word.lower_ascii())
    else fail scanner.error_at(start, "expected off, error, warn, info, debug or trace")
  (component, level)
}

// Returns the steps as a Directive keeps them: the first one's operation and fields, and the rest.
inline fn read_steps(edit scanner: Scanner) -> (Text, List<Field>, List<Step>) {
  claim scanner.remaining() <= old scanner.remaining()

  first = read_step(edit scanner) else {
    start = scanner.offset()
    if not eat_keyword(edit scanner, "then") { return ("", [], []) }
    fail scanner.error_at(start, "expected a step before then, starting with in or where")
  }

  var later_steps = List<Step>()
  while eat_keyword(edit scanner, "then") {
    decreases scanner.remaining()
    invariant later_steps.size + scanner.remaining() < old scanner.remaining()

    step = read_step(edit scanner)
      else fail scanner.error("expected a step after then, starting with in or where")
    later_steps.push(step)
  }

  (first.operation, first.fields, later_steps)
}

// Returns none if no step comes next.
inline fn read_step(edit scanner: Scanner) -> Step? {
  claim scanner.remaining() <= old scanner.remaining()

  operation = if eat_keyword(edit scanner, "in") { read_operation(edit scanner) } else { "" }
  var fields = List<Field>()
  while eat_keyword(edit scanner, if fields.is_empty() { "where" } else { "and" }) {
    decreases scanner.remaining()

    fields.push(read_field(edit scanner))
  }

  if operation.is_empty() and fields.is_empty() { none } else { Step { operation, fields } }
}

fn read_operation(edit scanner: Scanner) -> Text {
  claim scanner.remaining() <= old scanner.remaining()

  start = scanner.offset()
  name = read_word(edit scanner, "an operation")

  // An empty name would make the directive apply everywhere.
  if name.is_empty() {
    fail scanner.error_at(start, "an operation's name can't be empty")
  }

  name
}

fn read_field(edit scanner: Scanner) -> Field {
  claim scanner.remaining() <= old scanner.remaining()

  name = read_word(edit scanner, "a field")
  if not eat_equals(edit scanner) { fail scanner.error("expected = after the field's name") }
  (name, read_word(edit scanner, "a value"))
}

fn read_expiry(edit scanner: Scanner, now: Moment) -> Moment? {
  claim scanner.remaining() <= old scanner.remaining()

  if eat_keyword(edit scanner, "for") {
    start = scanner.offset()
    length = time.parse_duration(scanner.eat_until_one_of(terminators).trim())
    if length is some(duration) and duration > 0s { return now + duration }
    fail scanner.error_at(start, "expected a positive duration, such as 10m, and then the end")
  }

  if eat_keyword(edit scanner, "until") {
    start = scanner.offset()
    if time.parse(scanner.eat_until_one_of(terminators).trim()) is some(expiry) { return expiry }
    fail scanner.error_at(start, "expected a time, such as 2027-01-06T12:00:00Z, and then the end")
  }

  none
}

// Each function below also skips the blanks after what it reads.

fn read_word(edit scanner: Scanner, expected: Str) -> Text {
  claim scanner.remaining() <= old scanner.remaining()

  word: Text = if scanner.peek_byte() == '"' {
    read_quoted(edit scanner)
  } else {
    unquoted = scanner.eat_while(bare)
    if scanner.peek_byte() is some(next)
        and not (blanks.has(next) or terminators.has(next) or next == '=') {
      fail scanner.error("this character is only allowed inside double quotes")
    }

    if unquoted.is_empty() { fail scanner.error("expected {expected}") }
    unquoted
  }

  scanner.skip_while(blanks)
  word
}

fn read_quoted(edit scanner: Scanner) -> Text {
  claim scanner.remaining() <= old scanner.remaining()

  start = scanner.offset()
  _ = scanner.eat("\"")
  while not scanner.eat("\"") {
    decreases scanner.remaining()

    _ = scanner.eat("\\")
    if scanner.next() is none { fail scanner.error_at(start, "this quote is never closed") }
  }

  json.decode_strict<Text>(scanner.text_since(start)) catch _ {
    fail scanner.error_at(start, "quoted text has to be a valid JSON string")
  }
}

fn eat_equals(edit scanner: Scanner) -> Bool {
  claim scanner.remaining() <= old scanner.remaining()

  found = scanner.eat("=")
  scanner.skip_while(blanks)
  found
}

// The scanner's own `eat_keyword` would look past a line break, which ends a directive here.
inline fn eat_keyword(edit scanner: Scanner, keyword: Str) -> Bool {
  claim scanner.remaining() <= old scanner.remaining() - if result { keyword.size } else { 0 }

  // Usually it isn't there, and this saves scanning whatever word is.
  if not scanner.rest.starts_with(keyword) { return false }
  var ahead = scanner
  if ahead.eat_while(bare) != keyword { return false }
  ahead.skip_while(blanks)
  scanner = ahead
  true
}

// Before an equals sign, "limit" is the name of a component.
fn eat_limit(edit scanner: Scanner) -> Bool {
  claim scanner.remaining() <= old scanner.remaining()

  var ahead = scanner
  if not eat_keyword(edit ahead, "limit") or ahead.peek_byte() == '=' { return false }
  scanner = ahead
  true
}

fn is_at_terminator(edit scanner: Scanner) -> Bool {
  claim scanner.remaining() <= old scanner.remaining()

  scanner.skip_while(blanks)
  terminators.has(scanner.peek_byte() else return true)
}
