// Reads a policy file, which declares its checkers and then says when to accept an upload:
//
//     checker size  within 5s  fails with 3  tries 2  runs ./size.sh 1000000
//     checker a     within 5s  fails with 3  after (size)  waits 2m for a file  runs a {upload}
//     accept if all of (size, any of (a, b), at least 2 of (c, d, e))
import scan { Scanner }
import shlex
import time
import ./conditions { CheckerId, Condition, is_well_formed, mentions }
import ./shell_syntax

// 0 is a pass, and shells use 126 and up for a command that couldn't run or was killed.
pub type FailCode = Int where 1 <= it <= 125

pub type Tries = Int where 1 <= it <= 10

pub data Checker {
  name: Text,
  timeout: Duration,
  fail_code: FailCode,
  tries: Tries = 1,             // How often it may be run in all, if it keeps crashing.
  after: List<CheckerId> = [],  // Its turn comes when none of these is still needed.
  file_wait: Duration? = none,  // If it wants a file, how long it then waits for the upload to end.
  program: Text,
  arguments: List<Text>,
}

// The argument that stands for the path of a checker's file.
const placeholder = `{upload}`

pub fn Checker.arguments_with(self, file: Text?) -> List<Text> {
  claim result.size == @arguments.size
  claim every at, written in @arguments {
    result[at] == if file is some(path) and written == `{upload}` { path } else { written }
  }

  path = file else return @arguments
  @arguments.map(argument => if argument == placeholder { path } else { argument })
}

pub type Policy { pub readonly checkers: List<Checker>, pub readonly condition: Condition }
  claim is_well_formed(@condition, @checkers.size)
  // No checker is declared and then left out.
  claim every id in 0..@checkers.size { mentions(@condition, id) > 0 }
  // A name in the report stands for just one checker.
  claim every id in 0..@checkers.size {
    every earlier in 0..id { @checkers[earlier].name != @checkers[id].name }
  }
  claim every id, checker in @checkers { waits_soundly(checker, id) }

// It only comes after earlier checkers, so none wait for each other. And it's given a file just
// when it waits for one.
pub spec fn waits_soundly(checker: Checker, id: Int) -> Bool {
  checker.after.all(listed => listed < id)
    and (checker.file_wait is not none) == checker.arguments.any(each => each == `{upload}`)
}

// A checker, with what's needed to report that the condition left it out.
type Declared { checker: Checker, offset: Size, is_used: Bool = false }

const word_chars = ascii_set_where(c => c is 'a'..='z' | 'A'..='Z' | '0'..='9' | '_' | '-' | '.')

pub fn parse(text: Str) -> Policy {
  var input = scan.new(text, scan.Comments { line: "#" })
  var declared = List<Declared>()
  while input.eat_keyword("checker", word_chars) {
    invariant declared.all(each => not each.is_used)
    invariant every id, each in declared { waits_soundly(each.checker, id) }
    invariant every id in 0..declared.size {
      every earlier in 0..id { declared[earlier].checker.name != declared[id].checker.name }
    }

    offset = next_offset(edit input)
    checker = parse_checker(edit input, declared)
    if declared.any(earlier => earlier.checker.name == checker.name) {
      fail input.error_at(offset, "there's already a checker named {checker.name}")
    }

    declared.push(Declared { checker, offset })
  }

  if not input.eat_keyword("accept", word_chars) {
    fail input.error("expected `checker` or `accept if`")
  }

  expect_words(edit input, "if")
  start = next_offset(edit input)
  condition = parse_condition(edit input, edit declared) catch TooDeep(_) {
    fail input.error_at(start, "the condition is nested too deeply")
  }

  input.expect_end()

  // Such a checker would never run, while the policy's author believes that it does.
  if declared.first_where(each => not each.is_used) is some(unused) {
    fail input.error_at(unused.offset, "the condition never mentions {unused.checker.name}")
  }

  Policy { checkers: declared.map(each => each.checker), condition }
}

fn parse_checker(edit input: Scanner, earlier: [Declared]) -> Checker {
  claim if succeeds { waits_soundly(result, earlier.size) }

  name = input.eat_word(word_chars)
  if name.is_empty() { fail input.error("expected the checker's name") }

  expect_words(edit input, "within")
  timeout = parse_time_limit(edit input)

  expect_words(edit input, "fails with")
  code_offset = next_offset(edit input)
  fail_code = parse_fail_code(input.eat_word(word_chars))
    else fail input.error_at(code_offset, "expected an exit code from 1 to 125")

  tries = parse_tries(edit input, name)
  after = parse_after(edit input, earlier)
  file_wait = parse_file_wait(edit input)

  expect_words(edit input, "runs")
  command_offset = input.offset()
  (program, arguments) = parse_command(edit input)

  // Either way, the checker could pass without looking at the app.
  is_given_file = arguments.any(argument => argument == placeholder)
  if file_wait is not none and not is_given_file {
    fail input.error_at(command_offset, "{name} waits for a file, but no argument is {placeholder}")
  }

  if file_wait is none and is_given_file {
    fail input.error_at(command_offset, "{name} has {placeholder}, but doesn't wait for a file")
  }

  Checker { name, timeout, fail_code, tries, after, file_wait, program, arguments }
}

fn parse_time_limit(edit input: Scanner) -> Duration {
  start = next_offset(edit input)
  limit = time.parse_duration(input.eat_word(word_chars))
    else fail input.error_at(start, "expected a time limit, such as 30s")
  if limit <= 0s {
    fail input.error_at(start, "the time limit has to be above zero")
  }

  limit
}

// Reads `tries N`, if that comes next.
fn parse_tries(edit input: Scanner, name: Str) -> Tries {
  if not input.eat_keyword("tries", word_chars) { return 1 }

  start = next_offset(edit input)
  number = input.eat_word(word_chars).parse_digits(10)
  if number is some(given) and Tries.of(given) is some(tries) { return tries }
  fail input.error_at(start, "expected a number of tries from 1 to 10 for {name}")
}

// Reads `after (NAMES)`, if that comes next.
fn parse_after(edit input: Scanner, earlier: [Declared]) -> List<CheckerId> {
  claim if succeeds { result.all(id => id < earlier.size) }

  var listed = List<CheckerId>()
  if not input.eat_keyword("after", word_chars) { return listed }

  input.expect_token("(")
  loop {
    start = next_offset(edit input)
    name = input.eat_word(word_chars)
    if name.is_empty() { fail input.error("expected the name of an earlier checker") }

    id = earlier.find_where(each => each.checker.name == name)
      else fail input.error_at(start, "there's no earlier checker named {name}")
    if listed.has(id) { fail input.error_at(start, "this is already in the list") }
    listed.push(id)

    if eat_list_end(edit input) { return listed }
  }
}

// Reads `waits TIME for a file`, if that comes next.
fn parse_file_wait(edit input: Scanner) -> Duration? {
  if not input.eat_keyword("waits", word_chars) { return none }

  limit = parse_time_limit(edit input)
  expect_words(edit input, "for a file")
  limit
}

// Reads the rest of the line, which is quoted as for a shell but isn't run by one.
fn parse_command(edit input: Scanner) -> (Text, List<Text>) {
  start = input.offset()
  line = input.eat_until('\n').trim_suffix("\r")
  if shell_syntax.find(line) is some(found) { fail input.error_at(start, found.message) }

  words = shlex.split(line, skip_comments: true)
    else fail input.error_at(start, "the command has an unfinished quote or escape")

  [program, ..] = words else fail input.error_at(start, "expected a command")
  (program, copy words[1..])
}

fn parse_fail_code(word: Str) -> FailCode? { FailCode.of(try word.parse_digits(10)) }

// Whether all that has changed is that the checkers which these parts mention are marked as used.
spec fn marks_mentions(before: [Declared], after: [Declared], parts: [Condition]) -> Bool {
  after.size == before.size and every id in 0..before.size {
    after[id].checker == before[id].checker
      and after[id].is_used == (before[id].is_used or parts.sum(part => mentions(part, id)) > 0)
  }
}

fn parse_condition(edit input: Scanner, edit declared: List<Declared>) -> Condition {
  max_depth 1000

  claim if succeeds { is_well_formed(result, declared.size) }
  claim if succeeds { marks_mentions(old declared, declared, [result]) }

  start = next_offset(edit input)
  word = input.eat_word(word_chars)
  if word is "all" | "any" and input.eat_keyword("of", word_chars) {
    parts = parse_parts(edit input, edit declared)
    return :at_least(if word == "all" { parts.size } else { 1 }, parts)
  }

  if word == "at" and input.eat_keyword("least", word_chars) {
    count_offset = next_offset(edit input)
    needed = input.eat_word(word_chars).parse_digits(10)
      else fail input.error_at(count_offset, "expected a number")
    expect_words(edit input, "of")
    parts = parse_parts(edit input, edit declared)
    if not (1 <= needed <= parts.size) {
      fail input.error_at(count_offset, "expected a number from 1 to {parts.size}")
    }

    return :at_least(Size(needed), parts)
  }

  if word.is_empty() {
    fail input.error("expected a checker, `all of`, `any of` or `at least`")
  }

  id = declared.find_where(each => each.checker.name == word)
    else fail input.error_at(start, "there's no checker named {word}")
  declared[id].is_used = true
  :checker(id)
}

// Reads a list of one or more conditions, in parentheses.
fn parse_parts(edit input: Scanner, edit declared: List<Declared>) -> List<Condition> {
  claim if succeeds {
    result.size > 0 and result.all(part => is_well_formed(part, declared.size))
  }

  claim if succeeds { marks_mentions(old declared, declared, result) }

  input.expect_token("(")
  var parts = List<Condition>()
  loop {
    start = next_offset(edit input)
    part = parse_condition(edit input, edit declared)

    // Otherwise "at least 2 of (a, a)" would take one checker's word for two.
    if parts.has(part) { fail input.error_at(start, "this is already in the list") }
    parts.push(part)

    if eat_list_end(edit input) { return parts }
  }
}

// Reads what follows an item of a list, and returns whether that was the last.
fn eat_list_end(edit input: Scanner) -> Bool {
  has_comma = input.eat_token(",")
  if input.eat_token(")") { return true }
  if not has_comma { fail input.error("expected `,` or `)`") }
  false
}

fn expect_words(edit input: Scanner, phrase: Str) {
  start = next_offset(edit input)
  for word in phrase.words() {
    if not input.eat_keyword(word, word_chars) { fail input.error_at(start, "expected `{phrase}`") }
  }
}

fn next_offset(edit input: Scanner) -> Size {
  _ = input.skip_to_token()
  input.offset()
}
