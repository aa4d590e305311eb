// Finds what only a shell would act on in a command. No shell runs one, so in "unpack | scan" the
// scan would never run, and "scan $BANNED" would look for the wrong text. Either could then pass.
import shlex

pub table Syntax | message: Str {
  operator       | "no shell runs this command, so write sh -c '...' to use one"
  expansion      | "no shell expands this command, so use single quotes if the text is meant as written, or else write sh -c '...'"
}

type Quoting = bare | single | double

// Returns the first that's in the line. This has to agree with `shlex.split` about quotes, escapes,
// comments and where words begin.
pub fn find(line: Str) -> Syntax? {
  may_assign = takes_assignments(line)
  var quoting = Quoting.bare, is_escaped = false, is_assignment = false
  var word_start: Size = 0, tilde_expands_at: Size = 0
  for at, byte in line.bytes {
    if is_escaped {
      is_escaped = false
      continue
    }

    next = line.get(at + 1)
    match quoting {
      :single => if byte == '\'' { quoting = :bare }
      :double => match byte {
        '"' => quoting = :bare
        '\\' => is_escaped = true
        '$' if next is not some(' ' | '\t' | '"') => return :expansion
        '`' => return :expansion
        else => {}
      }
      :bare => match byte {
        '\'' => quoting = :single
        '"' => quoting = :double
        '\\' => is_escaped = true
        '#' if at == word_start => break
        ';' | '&' | '|' | '<' | '>' | '(' | ')' | '`' => return :operator
        '$' if next is not none | some(' ' | '\t') => return :expansion
        '*' | '?' | '[' => return :expansion
        '~' if at == word_start or at == tilde_expands_at => return :expansion
        ' ' | '\t' | '\r' => {
          word_start = at + 1
          is_assignment = false
        }
        '=' if may_assign and is_name(line.bytes[word_start..at]) => {
          is_assignment = true
          tilde_expands_at = at + 1
        }
        ':' if is_assignment => tilde_expands_at = at + 1
        else => {}
      }
    }
  }

  none
}

// Whether a shell may take a word such as PATH=~/bin:~/lib for an assignment, and expand its
// tildes.
fn takes_assignments(line: Str) -> Bool {
  words = shlex.split(line, skip_comments: true) else return false
  [program, ..] = words else return false
  (name, value) = program.cut('=')
  program is "!" | "command" | "export" | "readonly" or (value is not none and is_name(name))
}

fn is_name(word: [u8]) -> Bool {
  word.first() is some(first)
    and not first.is_digit()
    and word.all(c => c.is_letter() or c.is_digit() or c == '_')
}
