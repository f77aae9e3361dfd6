// Draws Sieve scripts of several shapes, for whole_path.tests. Each is drawn as statements for the
// interpreter in sieve_model.tests, and `Script.new` alone writes their text.
import random { Rng }
import ./sieve_model { Branch, Form, Part, Statement, Step, Test }

pub data Script { statements: List<Statement>, text: Text }

// Writes each step on a line of its own, and gives the step that line's number.
fn Script.new(take statements: List<Statement>) -> Script {
  var lines = List<Text>()
  write_statements(edit statements, edit lines)
  Script { statements, text: lines.join("\n") }
}

fn write_statements(edit statements: List<Statement>, edit lines: List<Text>) {
  for edit statement in statements {
    match edit statement {
      :stop => lines.push("stop;")
      :step(step, line) => {
        lines.push("{step.source};")
        line = lines.size
      }
      :choice(branches, otherwise) => {
        for at, edit branch in branches {
          keyword = if at == 0 { "if" } else { "elsif" }
          write_block("{keyword} {branch.test.source()}", edit branch.block, edit lines)
        }

        if edit otherwise is some(block) { write_block("else", edit block, edit lines) }
      }
    }
  }
}

fn write_block(opening: Str, edit block: List<Statement>, edit lines: List<Text>) {
  lines.push("{opening} \{")
  write_statements(edit block, edit lines)
  lines.push("}")
}

fn unnumbered(step: Step) -> Statement { :step(step, 0) }
fn lone_if(branch: Branch) -> Statement { :choice([branch], none) }
fn pick<T: Copy>(edit rng: Rng, choices: [T]) -> T { choices[rng.below(choices.size)] }

pub const about_big = Test.text(:subject, :substring, ["big"])
const untranslatable_test = Test.text(:subject, :inner_star, [""])

// These are all translatable, and mail often passes several of them.
const common_tests: List<Test> = [
  about_big,
  :text(:subject, :substring, ["sale"]),
  :text(:address, :exact, ["ann@x"]),
  :large,
  :small,
]

pub const overlapping_tests: List<Test> = common_tests + [untranslatable_test]

pub const joinable_tests: List<Test> = [
  :text(:to_or_cc, :exact, ["ann@x"]),
  :text(:to_or_cc, :exact, ["bob@y"]),
  :text(:to_or_cc, :exact, ["cy@x", "joann@y.x"]),
  :text(:to, :exact, ["bob@y"]),
  :text(:list_id, :exact, ["dev"]),
  :text(:mixed, :exact, ["ops", "big"]),
  :negation(:exists(["List-Id"])),
]

pub const single_valued_tests: List<Test> = [
  :text(:address, :exact, ["ann@x"]),
  :text(:address, :exact, ["bob@y", "cy@x"]),
  :text(:subject, :exact, ["big"]),
  :text(:subject, :exact, ["sale"]),
  :text(:to, :exact, ["ann@x"]),
  untranslatable_test,
]

// There are so few of these that a rule often can't run, unless the subject has been changed.
const repeated_tests: List<Test> = [about_big, :negation(about_big), :large, :off]

fn random_text_test(edit rng: Rng) -> Test {
  (part, form) = (pick(edit rng, Part.all), pick(edit rng, Form.all))
  words = part.words.split(',').list()
  count = if rng.below(4) == 0 { 2 } else { 1 }
  :text(part, form, List.filled_by(count, _ => copy words[rng.below(words.size)]))
}

fn random_test(edit rng: Rng, depth: Int) -> Test {
  match if depth == 0 { 3 } else { rng.below(6) } {
    0 => :negation(random_test(edit rng, depth - 1))
    1 => :both(random_test(edit rng, depth - 1), random_test(edit rng, depth - 1))
    2 => :either(random_test(edit rng, depth - 1), random_test(edit rng, depth - 1))
    else => match rng.below(9) {
      0 => :large
      1 => :small
      2 => {
        headers: List<Text> = ["From", "Subject", "List-Id", "To", "Cc"]
        :exists(List.filled_by(1 + rng.below(2), _ => pick(edit rng, headers)))
      }
      else => random_text_test(edit rng)
    }
  }
}

// One step in `rarity` can't be translated. That's usually few, so that many scripts convert in
// full.
fn random_statement(edit rng: Rng, depth: Int = 0, rarity: Int = 8) -> Statement {
  match rng.below(6) {
    0 => :stop
    1 if depth > 0 => random_choice(edit rng, depth - 1)
    else => {
      is_translatable = rng.below(rarity) > 0
      unnumbered(pick(edit rng, Step.all.filter(step => step.is_translatable() == is_translatable)))
    }
  }
}

fn random_block(edit rng: Rng, depth: Int, rarity: Int = 8) -> List<Statement> {
  List.filled_by(rng.below(4), _ => random_statement(edit rng, depth, rarity))
}

fn random_choice(edit rng: Rng, depth: Int) -> Statement {
  branches = List.filled_by(1 + rng.below(2), _ => {
    Branch { test: random_test(edit rng, 2), block: random_block(edit rng, depth) }
  })

  :choice(branches, if rng.below(3) == 0 { random_block(edit rng, depth) } else { none })
}

// Draws nested `if`s, with every kind of test and step.
pub fn random_script(seed: u64) -> Script {
  var rng = random.new(seed)
  Script(List.filled_by(1 + rng.below(4), _ => {
    if rng.below(4) == 0 { random_statement(edit rng) } else { random_choice(edit rng, 2) }
  }))
}

// Draws short rules that often overlap and seldom stop.
pub fn overlapping_script(seed: u64, tests: [Test]) -> Script {
  steps = Step.all.filter(step => step.is_translatable())
  var rng = random.new(seed)
  Script(List.filled_by(2 + rng.below(5), _ => {
    test = pick(edit rng, tests)
    var block = List.filled_by(1 + rng.below(2), _ => unnumbered(pick(edit rng, steps)))
    if rng.below(5) == 0 { block.push(:stop) }
    lone_if(Branch { test, block })
  }))
}

// Draws one or two `if`s with several branches each, and sometimes with more inside a branch.
pub fn chain_script(seed: u64) -> Script {
  var rng = random.new(seed)
  Script([random_statement(edit rng)] + chains(edit rng, 1) + [random_statement(edit rng)])
}

fn chains(edit rng: Rng, depth: Int) -> List<Statement> {
  List.filled_by(1 + rng.below(2), _ => {
    branches = List.filled_by(1 + rng.below(5), _ => {
      test = pick(edit rng, common_tests)
      inner = if depth > 0 and rng.below(4) == 0 { chains(edit rng, depth - 1) } else { [] }
      Branch { test, block: inner + List.filled_by(rng.below(3), _ => random_statement(edit rng)) }
    })

    :choice(branches, none)
  })
}

// Draws nested `if`s that repeat a few tests, and in which many steps can't be translated.
pub fn tangled_script(edit rng: Rng) -> Script { Script(tangle(edit rng, 2)) }

fn tangle(edit rng: Rng, depth: Int) -> List<Statement> {
  rarity = 3
  List.filled_by(1 + rng.below(3), _ => {
    if depth == 0 or rng.below(3) == 0 { return random_statement(edit rng, 0, rarity) }
    branches = List.filled_by(1 + rng.below(2), _ => {
      Branch { test: pick(edit rng, repeated_tests), block: tangle(edit rng, depth - 1) }
    })

    :choice(branches, if rng.below(4) == 0 { random_block(edit rng, 0, rarity) } else { none })
  })
}

// Draws a branch for each of up to 20 topics, and a rule on either side of them. The branches are
// one `elsif` chain or separate `if`s, and a seed draws the same ones either way.
pub fn topic_script(seed: u64, is_chain: Bool, all_stop: Bool) -> Script {
  var rng = random.new(seed)
  before = Branch { test: :large, block: short_block(edit rng) }
  branches = List.filled_by(1 + rng.below(20), topic => {
    var block = short_block(edit rng)
    if all_stop or rng.below(3) > 0 { block.push(:stop) }
    Branch { test: :text(:subject, :substring, ["topic{topic}x"]), block }
  })

  after = Branch { test: :exists(["cc"]), block: short_block(edit rng) }
  topics: List<Statement> = if is_chain { [:choice(branches, none)] } else { branches.map(lone_if) }
  Script([lone_if(before)] + topics + [lone_if(after)])
}

fn short_block(edit rng: Rng) -> List<Statement> {
  blocks: List<List<Step>> = [[:discard], [:file], [:flag], [:send_copy], []]
  pick(edit rng, blocks).map(unnumbered)
}

// Two `if`s with one step each. If `stops` is true, the first has a `stop` too.
pub fn two_rule_script(
  first_test: Test,
  first: Step,
  stops: Bool,
  second_test: Test,
  second: Step,
) -> Script {
  var opening: List<Statement> = [unnumbered(first)]
  if stops { opening.push(:stop) }
  Script([
    lone_if(Branch { test: first_test, block: opening }),
    lone_if(Branch { test: second_test, block: [unnumbered(second)] }),
  ])
}
