// Wordings and endorsements for the command to read. No two wordings share a file's name.
import ../main { File }

const examples = embed "../../examples/"

// The text of a file in examples/.
pub fn example(name: Str) -> Text {
  (_, bytes) = examples.first_where(each => each.0 == name) else panic("no such example")
  bytes.utf8_lossy()
}

// The wording's own name is what a report prints after "Policy:".
pub fn wording(file: Str, clauses: [Str], name: Str = "Home") -> File {
  File { name: file, text: `{"name": "` + name + `", "clauses": [` + clauses.join(", ") + "]}" }
}

// Its file has its name.
pub fn endorsement(name: Str, amendments: [Str]) -> File {
  File { name, text: `{"name": "` + name + `", "amendments": [` + amendments.join(", ") + "]}" }
}

pub const standard = File { name: "standard", text: example("standard.json") }
pub const plus = File { name: "plus", text: example("plus.json") }

// These two have deductibles and limits.
pub const home = File { name: "home", text: example("home.json") }
pub const home_plus = File { name: "home-plus", text: example("home-plus.json") }

// Rain is excluded, unless wind let it in.
pub const rainy = wording("rainy", [
  `{"id": "buildings", "kind": "grant", "property": ["dwelling"]}`,
  `{"id": "rain", "kind": "exclusion", "perils": ["rain"]}`,
  `{"id": "opening", "kind": "exception", "to": "rain", "after": ["wind"]}`,
  `{"id": "wear", "kind": "exclusion", "perils": ["rot"]}`,
])

// Sewer backup has an exception to one exclusion, and meets another if the home is vacant.
pub const sewer = wording("sewer", [
  `{"id": "buildings", "kind": "grant", "property": ["dwelling"]}`,
  `{"id": "contents", "kind": "grant", "property": ["contents"], "perils": ["wind"]}`,
  `{"id": "water", "kind": "exclusion", "perils": ["flood", "sewer"], "anti_concurrent": true}`,
  `{"id": "backup", "kind": "exception", "to": "water", "perils": ["sewer"]}`,
  `{"id": "vacancy", "kind": "exclusion", "perils": ["sewer"], "when": {"vacant": true}}`,
])

// It excludes water, until `add_backup` writes an exception.
pub const base = wording(
  "base",
  [
    `{"id": "buildings", "kind": "grant", "property": ["dwelling"]}`,
    `{"id": "water", "kind": "exclusion", "perils": ["flood", "sewer"], "anti_concurrent": true}`,
  ],
  name: "Base",
)

pub const add_backup = endorsement("Plus", [
  `{"add": {"id": "backup", "kind": "exception", "to": "water", "perils": ["sewer"]}}`,
])

// Its limits leave room for a loss to reach the waivers in the next two.
pub const roomy = wording("roomy", [
  `{"id": "all", "kind": "grant"}`,
  `{"id": "wear", "kind": "exclusion", "perils": ["rot"]}`,
  `{"id": "excess", "kind": "deductible", "amount": 500}`,
  `{"id": "storm", "kind": "deductible", "amount": 2000, "perils": ["wind"]}`,
  `{"id": "vacancy", "kind": "deductible", "amount": 1000, "perils": ["theft"], `
    + `"when": {"vacant": true}, "waived_above": null}`,
  `{"id": "house", "kind": "limit", "amount": 200000, "property": ["dwelling"]}`,
  `{"id": "goods", "kind": "limit", "amount": 80000, "property": ["contents"]}`,
])

pub const waive_excess = endorsement("Large", [
  `{"replace": {"id": "excess", "kind": "deductible", "amount": 500, "waived_above": 10000}}`,
])

pub const waive_others = endorsement("Wide", [
  `{"replace": {"id": "storm", "kind": "deductible", "amount": 2000, "perils": ["wind"], `
    + `"waived_above": 25000}}`,
  `{"replace": {"id": "vacancy", "kind": "deductible", "amount": 1000, "perils": ["theft"], `
    + `"when": {"vacant": true}, "waived_above": 5000}}`,
])

// It caps theft at nothing in a home with no alarm.
pub const lock = endorsement("Lock", [
  `{"add": {"id": "no-alarm", "kind": "limit", "amount": 0, "perils": ["theft"], `
    + `"when": {"alarmed": false}}}`,
])

pub const quake_fire =
  `{"id": "quake-fire", "kind": "exception", "to": "quake", "perils": ["fire"], "ensuing": true}`

// Earthquake is excluded, but not a fire that follows.
pub const quake = wording("quake", [
  `{"id": "buildings", "kind": "grant", "property": ["dwelling"]}`,
  `{"id": "contents", "kind": "grant", "property": ["contents"], "perils": ["earthquake", "wind"]}`,
  `{"id": "quake", "kind": "exclusion", "perils": ["earthquake"], "anti_concurrent": true}`,
  quake_fire,
  `{"id": "rain", "kind": "exclusion", "perils": ["rain"]}`,
  `{"id": "water", "kind": "exclusion", "perils": ["sewer"]}`,
  `{"id": "backup", "kind": "exception", "to": "water", "perils": ["sewer"]}`,
  `{"id": "mold", "kind": "exclusion", "perils": ["mold"]}`,
])

// Clauses that the tests of both `pay` and `price` use.

pub const five_perils_to_dwelling = `{"id": "all", "kind": "grant", `
  + `"perils": ["fire", "wind", "mold", "theft", "rain"], "property": ["dwelling"]}`

pub const mold_cap = `{"id": "mold-cap", "kind": "limit", "amount": 1000, "perils": ["mold"]}`
pub const contents_grant = `{"id": "all", "kind": "grant", "property": ["contents"]}`

pub const vacancy =
  `{"id": "vacancy", "kind": "exclusion", "perils": ["theft"], "when": {"vacant": true}}`
