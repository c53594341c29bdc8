// Tells the shell's lines in a recording from the calculator's.
import ./exchanges
import ./numbers
import ./prompts

// Whether the line is such as "ann@rig-2:~$ ./tune", from before or after the calculator ran.
pub fn is_from_shell(line: Str) -> Bool {
  if line.starts_with("Last login: ") { return true }
  (prompt, command) = shell_prompt(line, ["$ ", "# ", "% "]) else return false
  if prompt == "" {
    return line.starts_with("$") and numbers.number_at(command, 0) is none
  }

  (name, version) = prompt.cut('-')
  if name is "sh" | "bash" and version is some(rest) {
    return numbers.Number.read(rest) is not none
  }

  // "Overshoot@rated = 5 %" is a result, and "Overshoot@rated in % [5]: " is a question.
  (user, some(place)) = without_environment(prompt).cut('@') else return false
  is_amount =
    prompt.ends_with(" ") and numbers.Number.read(place.words().last() else "") is not none
  not user.contains(" ")
    and not is_amount
    and not [": ", "="].any(mark => place.contains(mark))
    and not (exchanges.split(command) is some((rest, _))
      and prompts.Prompt.read(rest).is_surely_question)
}

// A line that has no figure in it is also the shell's if it's like "rig% ls" or "logout".
pub fn may_be_from_shell(line: Str) -> Bool {
  is_farewell = line.trim() is "exit" | "logout" | "^C" | "^D"
    or line.starts_with("Script done")
    or (line.starts_with("Connection to ") and line.ends_with(" closed."))
  if is_farewell or is_from_shell(line) or line.starts_with("➜  ") { return true }
  (whole_prompt, command) = shell_prompt(line, ["$ ", "# ", "% ", "> ", "❯ "]) else return false
  prompt = without_environment(whole_prompt)
  if command.trim() is "exit" | "logout" { return true }
  if prompt == "" {
    return line[whole_prompt.size] == '$'
      or (whole_prompt != "" and command.is_blank())
      or command.cut(' ').0 is "ls" | "cd" | "pwd" | "cat"
      or command.starts_with("./")
  }

  is_like_host = (prompt.starts_with("[") and prompt.ends_with("]"))
    or (prompt[0] is 'a'..='z' and not prompt.contains(" ") and not prompt.ends_with("-"))
  is_like_host or prompt.words().last() is some(path) and path[0] is '~' | '/'
}

// Drops the "(venv) " that Python puts before a prompt.
fn without_environment(prompt: Str) -> Str {
  if prompts.next_group(prompt) is some((0, end)) and prompt[0] == '(' {
    prompt[end..].trim_start()
  } else {
    prompt
  }
}

// Splits the line at the first mark that could end a shell's prompt.
fn shell_prompt(line: Str, marks: [Str]) -> (Text, Text)? {
  spaced = "{line} "
  at = try marks.filter_map(mark => spaced.find_bytes(mark)).min()
  (spaced[..at], spaced[at + 2..])
}
