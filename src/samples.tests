// Inputs that the tests of several modules share.
import ./rules { Rules, Species }

pub const rules_json: Str = embed "../demo/rules.json"

pub fn demo_rules() -> Rules { rules.parse(rules_json) }
pub fn cod() -> Species { demo_rules().species[0] }
