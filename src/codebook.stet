// What a survey asks, and what each site's codes mean.
import json { Json }
import ./names { Key, Label }

// A question, as the coordinator defines it for every site.
pub type Variable = categorical(Categorical) | numeric(Numeric)
pub Variable is Json { tag = :member("kind") }

pub data Categorical { label: Label, categories: Reference }
pub Categorical is Json

// Every site gives its bands in this one unit.
pub data Numeric { label: Label, unit: Label }
pub Numeric is Json

// The fine reference categories, in the order that results list them.
pub type Reference = Map<Key, Label> where 1 <= it.size <= 1_000, "must have 1 to 1,000 categories"

pub fn Variable.label(self) -> Str {
  match self {
    :categorical(variable) => variable.label
    :numeric(variable) => variable.label
  }
}
