// Turns Sieve's tests into conditions. A test with no exact equivalent becomes an unknown one, and
// is never approximated.
import json
import ./check { Check, Unknown }
import ./condition { Condition, all_of, any_of, everything, nothing }
import ./header { field_of, header_name }
import ./message { Field, Part }
import ./pattern { Kind, Pattern }
import ./sieve_syntax { Call }

type NoEquivalent { description: Text }

// `lacking` names the headers that the new service won't have, in lower case.
pub fn condition_of(test: Call, lacking: Set<Text>) -> Condition {
  exact_condition(test, lacking) catch NoEquivalent { description } {
    :check(Check { test: :unknown(Unknown { id: test.offset, line: test.line, description }) })
  }
}

fn exact_condition(test: Call, lacking: Set<Text>) -> Condition {
  if test.uses_variables() {
    fail NoEquivalent { description: "a test that uses a variable" }
  }

  match (test.name[..], test.arguments[..], test.tests[..]) {
    ("true", [], []) => everything
    ("false", [], []) => nothing
    ("not", [], [inner]) => condition_of(inner, lacking).negated()
    ("allof", [], [_, ..]) => all_of(test.tests.map(inner => condition_of(inner, lacking)))
    ("anyof", [], [_, ..]) => any_of(test.tests.map(inner => condition_of(inner, lacking)))
    ("size", [:tag("over"), :number(limit)], []) => size_over(limit)
    ("size", [:tag("under"), :number(0)], []) => nothing
    ("size", [:tag("under"), :number(limit)], []) => size_over(limit - 1).negated()
    ("exists", [:strings(headers)], []) => exists_condition(headers, lacking)
    ("header" | "address", _, []) => text_condition(test, lacking)
    else => fail NoEquivalent { description: "the test `{test.name}`" }
  }
}

fn size_over(limit: Size) -> Condition { :check(Check { test: :size_over(limit) }) }

fn exists_condition(headers: [Text], lacking: Set<Text>) -> Condition {
  refuse_lacking(headers, lacking)
  all_of(headers.map(header => {
    name = header_name(header) else fail untestable(header)
    :check(Check { test: :exists(name) })
  }))
}

type MatchType = exact | substring | wildcards

// A `header` or `address` test passes if any of its headers matches any of its keys.
fn text_condition(test: Call, lacking: Set<Text>) -> Condition {
  is_address = test.name == "address"
  var match_type = MatchType.exact, part: Part = if is_address { :address } else { :whole }
  var rest = test.arguments[..]
  while rest is [:tag(tag), ..] {
    rest = rest[1..]
    match tag {
      "is" => match_type = :exact
      "contains" => match_type = :substring
      "matches" => match_type = :wildcards
      "all" if is_address => part = :address
      "localpart" if is_address => part = :user
      "domain" if is_address => part = :domain
      "comparator" if rest is [:strings(["i;ascii-casemap"]), ..] => rest = rest[1..]
      else => fail NoEquivalent { description: "the test `{test.name} :{tag}`" }
    }
  }

  [:strings(headers), :strings(keys)] = rest
    else fail NoEquivalent { description: "this form of the test `{test.name}`" }

  refuse_lacking(headers, lacking)
  any_of(headers.flat_map(header => {
    field = field_of(header, part) else fail untestable(header)
    keys.map(key => text_check(field, pattern_of(match_type, key.lower_ascii())))
  }))
}

fn refuse_lacking(headers: [Text], lacking: Set<Text>) {
  for header in headers {
    if lacking.has(header.lower_ascii()) { fail untestable(header) }
  }
}

fn untestable(header: Str) -> NoEquivalent {
  NoEquivalent { description: "a test of the header {json.quote(header)}" }
}

// A sender's whole domain is tested as the end of the address, so that it can be compared with
// rules that name one sender.
fn text_check(field: Field, pattern: Pattern) -> Condition {
  if field is :domain and pattern.kind is :exact and not pattern.text.has('@') {
    return text_check(:sender, Pattern { kind: :suffix, text: "@{pattern.text}" })
  }

  :check(Check { test: :text(field, pattern) })
}

fn pattern_of(match_type: MatchType, key: Str) -> Pattern {
  match match_type {
    :exact => Pattern { kind: :exact, text: key }
    :substring => Pattern { kind: :substring, text: key }
    :wildcards => wildcard_pattern(key)
      else fail NoEquivalent { description: "the wildcards in {json.quote(key)}" }
  }
}

// Returns none unless the key's only wildcards are stars at its ends.
fn wildcard_pattern(key: Str) -> Pattern? {
  var text = "", has_first_star = false, has_last_star = false, is_escaped = false
  for char in key.chars {
    if is_escaped or char is not '*' | '?' | '\\' {
      if has_last_star { return none }
      text.push_char(char)
      is_escaped = false
    } else if char == '\\' {
      is_escaped = true
    } else if char == '?' {
      return none
    } else if text.is_empty() {
      has_first_star = true
    } else {
      has_last_star = true
    }
  }

  if is_escaped {
    none
  } else {
    Pattern { kind: kind_of(has_first_star, has_last_star), text }
  }
}

table kind_of(has_first_star: Bool, has_last_star: Bool) -> Kind {
  false | false => :exact
  false | true  => :prefix
  true  | false => :suffix
  true  | true  => :substring
}
