const every_part = """
  # A comment.
  checker size within 1m30s fails with 3 runs ./size.sh 'two words' "#1"  # Another.
  checker a    within 1.5s  fails with 1 runs a
  checker all  within 1s    fails with 1 tries 10 after (a, size) waits 2m for a file runs b \{upload}

  accept if all of (
    size,
    any of (a, all),  # A checker may have a keyword's name.
    at least 2 of (size, a, all),
  )
  """

test "a policy with every part is read, with either kind of line ending" {
  policy = parse(every_part.replace("\n", each("\n", "\r\n")))
  expect policy.checkers[0] == Checker {
    name: "size",
    timeout: 90s,
    fail_code: 3,
    program: "./size.sh",
    arguments: ["two words", "#1"],
  }

  expect policy.checkers[1]
    == Checker { name: "a", timeout: 1500ms, fail_code: 1, program: "a", arguments: [] }
  expect policy.checkers.map(checker => checker.tries) == [1, 1, 10]
  expect policy.checkers[2].after == [1, 0] and policy.checkers[2].file_wait == 2m
  expect policy.condition == :at_least(3, [
    :checker(0),
    :at_least(1, [:checker(1), :checker(2)]),
    :at_least(2, [:checker(0), :checker(1), :checker(2)]),
  ])
}

fn problem(text: Str) -> Text {
  _ = parse(text) catch scan.ParseError(e) { return "{e.line}:{e.column}: {e.message}" }
  "none"
}

test "a mistake in a checker is reported where it is" {
  expect problem("") == "1:1: expected `checker` or `accept if`"
  expect problem("checker (") == "1:9: expected the checker's name"
  expect problem("checker a runs x") == "1:11: expected `within`"
  expect problem("checker a within soon") == "1:18: expected a time limit, such as 30s"
  expect problem("checker a within {each("0s", "-1s")}")
    == "1:18: the time limit has to be above zero"
  expect problem("checker a within 1s runs x") == "1:21: expected `fails with`"
  expect problem("checker a within 1s fails with {each("0", "126", "x")} runs x")
    == "1:32: expected an exit code from 1 to 125"
  expect problem("checker a within 1s fails with 1 runs\naccept if a") == "1:38: expected a command"
  expect problem("checker a within 1s fails with 1 runs 'x\naccept if a")
    == "1:38: the command has an unfinished quote or escape"
  expect problem("checker a within 1s fails with 1 runs x\n".repeat(2))
    == "2:9: there's already a checker named a"
}

// The clauses begin at 2:34.
fn problem_with(clauses: Str, command: Str = "y", condition: Str = "all of (a, b, c)") -> Text {
  problem("""
    checker a within 1s fails with 1 runs x
    checker b within 1s fails with 1 {clauses} runs {command}
    checker c within 1s fails with 1 runs z
    accept if {condition}
    """)
}

test "the number of tries is a whole number from 1 to 10" {
  expect problem_with("tries {each(1..11)}") == "none"

  word = each("0", "11", "-1", "+2", "1.5", "2x", "two", "", "(2)", "18446744073709551618")
  expect problem_with("tries {word}").starts_with("2:4")
  expect problem_with("tries {word}").ends_with(": expected a number of tries from 1 to 10 for b")
}

test "the number of tries comes once, just after the fail code" {
  expect problem_with("tries 2 tries 2") == "2:42: expected `runs`"
  expect problem_with("after (a) tries 2") == "2:44: expected `runs`"
  expect problem_with("", "tries 0") == "none"
}

test "an after list names one or more earlier checkers, once each" {
  expect problem_with(each("after (a)", "after(a,)")) == "none"
  expect problem_with("after ({each("", ",")})") == "2:41: expected the name of an earlier checker"
  expect problem_with("after (a, a)") == "2:44: this is already in the list"
  expect problem_with("after (a b)") == "2:43: expected `,` or `)`"
  expect problem_with("after a").starts_with("2:40: ")
  expect problem_with("after (a) after (a)") == "2:44: expected `runs`"

  name = each("b", "c", "d", "A")
  expect problem_with("after (a, {name})") == "2:44: there's no earlier checker named {name}"
}

test "being in an after list isn't being mentioned" {
  expect problem_with("after (a)", condition: "all of (b, c)")
    == "1:9: the condition never mentions a"
}

test "a wait for a file has a time above zero, and comes after any after list" {
  expect problem_with("waits {each("0s", "-1s")} for a file", `y {upload}`)
    == "2:40: the time limit has to be above zero"
  expect problem_with("waits {each("soon", "5", "")} for a file", `y {upload}`)
    .ends_with(": expected a time limit, such as 30s")
  expect problem_with("waits 1s", `y {upload}`) == "2:43: expected `for a file`"
  expect problem_with("waits 1s for a file after (a)", `y {upload}`) == "2:54: expected `runs`"
}

test "a checker that has an upload argument has to wait for a file" {
  command = each(`y {upload}`, `y '{upload}' z`, `y "{upload}"`, `y \{up'load'}`)
  expect problem_with("waits 1s for a file", command) == "none"
  expect problem_with("after (a)", command) == `2:48: b has {upload}, but doesn't wait for a file`
}

test "a checker that waits for a file has to have an upload argument" {
  command =
    each("y", `{upload}`, `y -f={upload}`, `sh -c 'y {upload}'`, `y # {upload}`, `y {UPLOAD}`)
  expect problem_with("", command) == "none"
  expect problem_with("waits 1s for a file", command)
    == `2:58: b waits for a file, but no argument is {upload}`
}

const needs_shell = "1:38: no shell runs this command, so write sh -c '...' to use one"

fn problem_running(command: Str) -> Text {
  problem("checker a within 1s fails with 1 runs {command}\naccept if a")
}

test "a pipeline has to ask for a shell" {
  expect problem_running("x {each("|", "&&", ">")} y") == needs_shell
  expect problem_running(each("sh -c 'x | y'", "tr -d '|'")) == "none"
}

test "an operator is refused with or without spaces round it" {
  operator = each(";", "&", "&&", "|", "||", "|&", "<", "<<", ">", ">>", "2>&1", "(", ")", "`")
  expect problem_running("x{each("", " ")}{operator}{each("", " ")}y") == needs_shell
}

test "a second command can't hide in the first one's arguments" {
  expect problem_running("./content.sh beacon; ./content.sh casino") == needs_shell
  expect problem_running("./content.sh $(cat words)") == needs_expansion
  expect problem_running("./content.sh 'beacon';# casino") == needs_shell
}

test "an operator in a comment isn't mistaken for a quoted one in the command" {
  expect problem_running("tr -d '|'  # Not a | b.") == "none"
}

test "what a shell wouldn't expand is passed as written" {
  command = `echo end$ "end$" \$A "\$B" ` + "'$C `d`'" + ` \* "*?[" a~b "~" 5$ # $X *`
  expect parse("checker a within 1s fails with 1 runs {command}\naccept if a").checkers[0].arguments
    == ["end$", "end$", "$A", "$B", "$C `d`", "*", "*?[", "a~b", "~", "5$"]
  expect problem_running(`sh -c 'w=poker; ! grep -q "$w" && echo "no $w"'`) == "none"
}

const needs_expansion = "1:38: no shell expands this command, so use single quotes if the text is meant as written, or else write sh -c '...'"

test "whatever a shell would expand is refused, in the program's name too" {
  word = each(
    "$A",
    "$\{A}",
    "a$1",
    "$$",
    "$#",
    "$-",
    "$é",
    "$/",
    `$\ `,
    "$\r ",
    `$'a'`,
    `$"a"`,
    `$""`,
    `"$A"`,
    `"a $(b)"`,
    `"$'"`,
    `"$\""`,
    `"'$A'"`,
    `"\\$A"`,
    `\\$A`,
    "a#$A",
    `""#$A`,
    "\"`a`\"",
    "*",
    "a?",
    "[",
    `"a"*`,
    `'\'*`,
    "~",
    "~/a",
    "~a",
  )

  expect problem_running("{each("", "x ", "x\t", "x\r", "x '' ")}{word}") == needs_expansion
}

test "a lone dollar sign, or a tilde inside a word, is no expansion" {
  word = each("$", "a$\tb", `"$"`, `"$"a`, `"$ a"`, `"$ #"`, `\~`, `''~`, `""~`, `a\ ~`, `" ~"`)
  expect problem_running("x {word}{each("", " ", "\r", " # $A")}") == "none"
}

test "a tilde in an assignment is refused just where a shell would expand it" {
  assignment = each("A=~", "_a1=~/b", "PATH=/bin:~/bin", `A="b c":~`)
  expect problem_running("{each("", "B=c ", "! ", "export ", "'readonly' B ")}{assignment} x")
    == needs_expansion
  expect problem_running("{each("x", "env", "./a=b")} {assignment}") == "none"
  expect problem_running(each("A=b~", "A=b=~", `A=\~`, `A=b\:~`, "A=''~", "1=~", `"A"=~`, "=~"))
    == "none"
}

// The pieces of a command, and the problem that each is. None leaves a quote open or depends on its
// neighbors, so they can come in any order.
table Fragment      | text: Str         | problem: Str? {
  letter            | "é"               | none
  space             | " "               | none
  operator          | ";"               | needs_shell
  escaped           | `\;`              | none
  escaped_backslash | `\\`              | none
  escaped_quote     | `\'`              | none
  single_quoted     | `'; "\'`          | none
  double_quoted     | `"\"; #'"`        | none
  dollar_quoted     | `$'\';'`          | needs_expansion
  hash_in_a_word    | "a#"              | none
  comment           | " #"              | "none"
  variable          | "$a"              | needs_expansion
  quoted_variable   | `"'$a'"`          | needs_expansion
  quoted_backtick   | "\"`\""           | needs_expansion
  pattern           | "?"               | needs_expansion
  home              | " ~"              | needs_expansion
  tilde_in_a_word   | "a~"              | none
  last_dollar       | "$ a"             | none
  escaped_specials  | "\\$a\\*\\`"      | none
  literal_specials  | "'$a ~*`'"        | none
  quoted_specials   | "\"\\$a\\` ~*$\"" | none
}

test "a command is refused just when it has an operator or an expansion before any comment" (
  fragments: List<Fragment>,
) {
  // Most long lists have a problem early on, so this also tries all the harmless ones before each.
  var harmless = "x"
  for fragment in fragments {
    expect problem_running(harmless + fragment.text) == (fragment.problem else "none")
    if fragment.problem is none { harmless.add(fragment.text) }
  }

  line = "x" + fragments.map(fragment => fragment.text).join("")
  problems = fragments.filter_map(fragment => fragment.problem)
  expect problem_running(line) == (problems.first() else "none")
}

fn problem_in(condition: Str) -> Text {
  problem(
    "checker a within 1s fails with 1 runs x\nchecker b within 1s fails with 1 runs y\naccept if\n{condition}"
  )
}

test "a condition that can't be what its author meant is refused" {
  expect problem_in("a") == "2:9: the condition never mentions b"
  expect problem_in("all of (a, c)") == "4:12: there's no checker named c"
  expect problem_in("all of ()") == "4:9: expected a checker, `all of`, `any of` or `at least`"
  expect problem_in("all of (a b)") == "4:11: expected `,` or `)`"
  expect problem_in("at least {each(0, 3)} of (a, b)") == "4:10: expected a number from 1 to 2"
  expect problem_in("at least two of (a, b)") == "4:10: expected a number"
  expect problem_in("at least 2 of (a, a, b)") == "4:19: this is already in the list"
  expect problem_in("a b").starts_with("4:3: ")
  expect problem_in("all of (".repeat(5000)) == "4:1: the condition is nested too deeply"
}

test "a damaged policy is read or refused, and never panics" (position: u16, new_byte: u8?) {
  var damaged = copy every_part.bytes
  index = Int(position) % damaged.size
  if new_byte is some(byte) { damaged[index] = byte } else { damaged.truncate(index) }
  _ = problem(damaged.utf8_lossy())
}
