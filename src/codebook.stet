// What a survey asks, and what each site's codes mean.
import json { Json }
import ./names { Key, Label }

// A question, as the coordinator defines it for every site.
pub type Variable = categorical(Categorical) | numeric(Numeric)
pub Variable is Json { tag = :member("kind") }

pub data Categorical { label: Label, categories: Reference }
pub Categorical is Json

// Every site gives its bands in this one unit.
pub data Numeric { label: Label, unit: Label }
pub Numeric is Json

// The fine reference categories, in the order that results list them.
pub type Reference = Map<Key, Label> where 1 <= it.size <= 1_000, "must have 1 to 1,000 categories"

pub fn Variable.label(self) -> Str {
  match self {
    :categorical(variable) => variable.label
    :numeric(variable) => variable.label
  }
}

// A site's codes for one variable, by the text that its records use for each.
pub type Codes = Map<CodeName, Code>
  where is_small_enough(it),
    "must have 1 to 1,000 codes, which name at most 10,000 categories between them"

pub type CodeName = Text where 1 <= it.size <= 64

pub data Code { label: Label?, means: Meaning }
pub Code is Json

// A site's codes may overlap, as "wheat" and "cereals, not specified" do.
pub type Meaning = categories(Covered) | band(Band) | missing(Reason)

pub type Covered = List<Key> where not it.is_empty(), "must name a category"

pub type Number = Decimal(6) where -1_000_000_000_000 <= it <= 1_000_000_000_000

// A band has `from` and not `below`. An end that's left out is open.
pub data Band { from: Number?, below: Number? }
  where is_rising(from, below), "must have `from` less than `below`"

pub Band is Json

// Why a record has no answer, where the site has a code that says so.
pub type Reason = refused | dont_know | not_applicable

fn is_rising(from: Number?, below: Number?) -> Bool {
  if from is some(low) and below is some(high) { low < high } else { true }
}

fn is_small_enough(codes: Map<CodeName, Code>) -> Bool {
  var named = 0
  for _, code in codes {
    if code.means is :categories(covered) { named += covered.size }
    if named > 10_000 { return false }
  }

  1 <= codes.size <= 1_000
}

pub fn Variable.allows(self, meaning: Meaning) -> Bool {
  match meaning {
    :categories(covered) =>
      self is :categorical(variable) and covered.all(key => variable.categories.has(key))
    :band(_) => self is :numeric(_)
    :missing(_) => true
  }
}

// Whether what a code meant under this variable is still what it means under `next`.
pub fn Variable.keeps_meaning(self, next: Variable, meaning: Meaning) -> Bool {
  if meaning is :band(_) and self is :numeric(was) and next is :numeric(now) {
    return was.unit == now.unit
  }

  next.allows(meaning)
}

// Returns the name of the first code whose meaning fails the test.
pub fn first_misfit(codes: Codes, fits: fn(Meaning) -> Bool) -> Text? {
  for name, code in codes {
    if not fits(code.means) { return name }
  }

  none
}

// One record: the site's code for each variable that it answers.
pub type Answers = Map<Key, CodeName>
