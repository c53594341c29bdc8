// Judges whether one line is the shell's. A result may look like its prompt, so the weaker the
// sign, the less is left out. commands.stet goes further, since it has the whole recording to go
// by.
import ./numbers { Number }
import ./passages
import ./prompts { Prompt }

// A clear line is skipped in a recording, and is never the question above a prompt. Any other line
// is read as the calculator's. If it has a sign and no figure, it hides the remarks up to the next
// question, as a `clear` one that's skipped does.
pub table Sign | is_clear: Bool {
  absent       | false
  faint        | false  // "rig% ls" or "logout"
  clear        | true  // "ann@rig-2:~$ ./tune"
  with_value   | true  // "$ per MWh = 45", which is too like a result to hide anything if it's skipped
}

// What a prompt may end with. The arrows are common in a calculator's lines too.
const clear_marks: List<Text> = ["$ ", "# ", "% "]
const all_marks: List<Text> = clear_marks + ["> ", "❯ "]

// These are a sign even after a bare mark, as in "% ls".
pub const commonest_commands: List<Text> = ["ls", "cd", "pwd", "cat"]

pub fn sign_in(line: Str) -> Sign {
  parts = split(line)
  if line.starts_with("Last login: ") or (parts is not none and has_clear_prompt(line)) {
    return if line.contains(" = ") or line.contains(": ") { :with_value } else { :clear }
  }

  is_faint = is_farewell(line)
    or line.starts_with("➜  ")
    or (parts is some((prompt, command)) and may_be_prompt(prompt, line[prompt.size], command))
  if is_faint { :faint } else { :absent }
}

// Returns what's before and after the first mark that could end a prompt.
pub fn split(line: Str, marks: [Text] = all_marks) -> (Text, Text)? {
  spaced = "{line} "
  at = try marks.filter_map(mark => spaced.find_bytes(mark)).min()
  (spaced[..at], spaced[at..].cut(' ').1 else panic("a mark ends with a space"))
}

// Whether the line starts like "$ ls", "bash-5.1$ " or "ann@rig:~$ ".
fn has_clear_prompt(line: Str) -> Bool {
  (prompt, command) = split(line, clear_marks) else return false
  if prompt == "" {
    return line.starts_with("$") and numbers.number_at(command, 0) is none
  }

  if prompt.cut('-') is ("sh" | "bash", some(version)) { return Number.read(version) is not none }

  // "Overshoot@rated = 5 %" is a result, and "Overshoot@rated in % [5]: " is a question.
  (user, some(place)) = without_environment(prompt).cut('@') else return false
  is_amount = prompt.ends_with(" ") and Number.read(place.words().last() else "") is not none
  not user.contains(" ")
    and not is_amount
    and not [": ", "="].any(mark => place.contains(mark))
    and not (passages.split(command) is some((rest, _)) and Prompt.read(rest).is_surely_question)
}

// Whether they're like "% ls", "rig% make" or "~/run ❯ make". `mark` is the byte after the prompt.
fn may_be_prompt(whole_prompt: Str, mark: u8, command: Str) -> Bool {
  if is_exit(command) { return true }
  prompt = without_environment(whole_prompt)
  if prompt == "" {
    return mark == '$'
      or (whole_prompt != "" and command.is_blank())
      or commonest_commands.has(command.cut(' ').0)
      or command.starts_with("./")
  }

  is_like_host = (prompt.starts_with("[") and prompt.ends_with("]"))
    or (prompt[0] is 'a'..='z' and not prompt.contains(" ") and not prompt.ends_with("-"))
  is_like_host or prompt.words().last() is some(path) and path[0] is '~' | '/'
}

fn is_exit(command: Str) -> Bool { command.trim() is "exit" | "logout" }

fn is_farewell(line: Str) -> Bool {
  is_exit(line)
    or line.trim() is "^C" | "^D"
    or line.starts_with("Script done")
    or (line.starts_with("Connection to ") and line.ends_with(" closed."))
}

// Drops the "(venv) " that Python puts before a prompt.
fn without_environment(prompt: Str) -> Str {
  if prompts.next_group(prompt) is some((0, end)) and prompt[0] == '(' {
    prompt[end..].trim_start()
  } else {
    prompt
  }
}

test sign_in {
  "The loop is stable"  => :absent
  "$ 45 per MWh"        => :faint
  "rig% ls"             => :faint
  "logout"              => :faint
  "ann@rig-2:~$ ./tune" => :clear
  "$ per MWh = 45"      => :with_value
}
