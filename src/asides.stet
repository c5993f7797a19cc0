// The codes that an analyst names in `aside` parameters.
import ./codebook { CodeName }
import ./names { Key }

// With no code, it stands for all of the site's codes for the variable.
pub data Aside { site: Key, variable: Key, code: CodeName? }
pub type Asides = Set<Aside>

pub spec fn are_naming(asides: Asides, site: Key, variable: Key, code: CodeName) -> Bool {
  any aside in asides {
    aside.site == site and aside.variable == variable and (aside.code is none or aside.code == code)
  }
}

pub fn is_named(asides: Asides, site: Key, variable: Key, code: CodeName) -> Bool {
  claim result == are_naming(asides, site, variable, code)

  asides.has(Aside { site, variable, code: none }) or asides.has(Aside { site, variable, code })
}

// As it's written in a query.
pub fn Aside.text(self) -> Text {
  if @code is some(code) { "{@site}:{@variable}:{code}" } else { "{@site}:{@variable}" }
}
