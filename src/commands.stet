// Takes other programs' output out of a recording before it's read. That removes figures too, so it
// needs more than a prompt: the command has to be known, and its output unlike the calculator's.
import ./numbers
import ./passages
import ./prompts
import ./sections { Heading }
import ./shell

// No calculator has one of these names.
const utilities: List<Text> = shell.commonest_commands + [
  "ll", "cp", "mv", "rm", "mkdir", "chmod", "grep", "wc", "df", "du", "ps", "git", "tar", "scp",
  "sed", "awk", "echo", "uname", "uptime", "whoami", "hostname", "md5sum", "sha256sum", "vi",
  "vim", "printenv", "cmp", "gzip", "zip", "unzip", "rsync", "nproc",
]

// Nor these, but a result could start with one, as "$ free cash flow" does.
const english_utilities = [
  "date", "dir", "diff", "head", "tail", "less", "more", "sort", "find", "file", "stat", "tree",
  "free", "top", "who", "which", "id", "history", "clear", "exit", "touch",
]

// These run the program that's named next.
const launchers = [
  "python", "python2", "python3", "perl", "node", "java", "sh", "bash", "sudo", "env", "make",
]

// A command and the lines up to the next one. `command` is "" for those before the first.
data Step { prompt: Text = "", command: Text = "", lines: List<Text> = [] }

// Puts a bare prompt in place of each command that surely isn't the calculator, and of its output.
pub fn without_others(lines: [Text]) -> List<Text> {
  steps = steps_of(lines)
  sure_prompts = steps.filter(step => step.is_unmistakable()).map(step => step.prompt)
  var kept = List<Text>(), calculators = List<Text>()
  for step in steps {
    programs = step.programs().filter(name => not is_utility(name))
    is_other = programs.is_empty()
      or (not calculators.is_empty()
        and not programs.any(name => calculators.has(name))
        and not step.has_results())
    if is_other and step.is_command(sure_prompts) and not step.has_question() {
      kept.push("$ ")
    } else {
      kept.extend(step.lines)
      if not programs.is_empty() and step.has_results() { calculators.append(programs) }
    }
  }

  // If nothing is left, the line that started the calculator wasn't seen.
  if kept.any(line => passages.split(line) is not none) { kept } else { lines }
}

fn steps_of(lines: [Text]) -> List<Step> {
  var steps: List<Step> = [Step {}]
  for line in lines {
    if shell.split(line) is some((_, command))
        and not command.is_blank()
        and shell.sign_in(line) is not :absent
        and not is_like_question(line) {
      steps.push(Step {
        prompt: line[..line.size + 1 - command.size].trim(),
        command: command.trim(),
      })
    }

    steps[steps.size - 1].lines.push(line)
  }

  steps
}

// "solver> ls" may well be the calculator's.
fn is_like_question(line: Str) -> Bool {
  line.cut_text("> ") is (name, some(_)) and name.bytes.all(byte => byte.is_letter() or byte == '_')
}

fn is_utility(name: Str) -> Bool { utilities.has(name) or english_utilities.has(name) }

// Returns the name of each program in the command, without its folder.
fn Step.programs(self) -> List<Text> {
  @command.replace(">&", ">").split_in(ascii_set("|;&")).filter_map(part => {
    name = part.words().first_where(word => not launchers.has(word) and not word.starts_with("-"))
    copy try (try (name else part.words().first())).split('/').last()
  })
}

// Whether no result would look like this prompt or this command.
fn Step.is_unmistakable(self) -> Bool {
  first = @command.cut(' ').0
  is_usual_prompt = @prompt.bytes.last() is some('$' | '#')
    and shell.sign_in(@prompt).is_clear
    and (@prompt.find_in(ascii_set(":~]")) is not none or @prompt.contains("sh-"))
  is_usual_prompt
    or (not @command.contains(" = ")
      and not @command.contains("  ")
      and (utilities.has(first) or launchers.has(first)))
    or ["./", "../", "~/"].any(folder => first.starts_with(folder))
}

// `sure_prompts` has the prompts of the recording's unmistakable commands.
fn Step.is_command(self, sure_prompts: [Text]) -> Bool {
  if @is_unmistakable() or (@prompt.size > 1 and sure_prompts.has(@prompt)) { return true }
  arguments = @command.words().list()
  is_known = english_utilities.has(arguments.first() else "")
  if not is_known and not sure_prompts.has(@prompt) { return false }
  has_option = arguments.any(word => word.bytes is ['-', 'a'..='z' | '-', ..])
  has_file = arguments.any(word => word.cut_last('.').1?.bytes.first()?.is_letter() == true)
  is_short = arguments.size <= 2 and numbers.find_number(@command, 0) is none
  has_option or has_file or (is_known and @prompt.ends_with("$") and is_short)
}

fn Step.has_results(self) -> Bool {
  @lines.any(line => Heading.read(line)?.starts_results == true)
}

fn Step.has_question(self) -> Bool {
  @lines[1..].any(line => {
    passages.split(line) is some((prompt, _))
      and prompt.trim() != "??"  // That's how git marks a new file.
      and prompts.Prompt.read(prompt).is_surely_question
  })
}

test "any lines can be searched for commands" (lines: List<Text>) {
  prompt = each("", "$ ", "~ ❯ ")
  _ = without_others(lines.map(line => prompt + line))
}
