// Inputs that the tests of several modules share.
import time
import ./conveyor { Reader }
import ./rules { Rules, Species }

pub const rules_json: Str = embed "../demo/rules.json"

pub fn demo_rules() -> Rules { rules.parse(rules_json) }
pub fn cod() -> Species { demo_rules().species[0] }

pub const header = "boat,species,state,length_mm,weight_g,temp_c,caught_at"
pub const sale_time_text = "2027-01-07T05:00:00Z"

pub fn sale_time() -> Moment { time.parse(sale_time_text) else panic("that's a time") }

pub data Auction { rules: Rules, sale_time: Moment }

pub fn demo_auction() -> Auction {
  Auction { rules: demo_rules() catch _ { panic("the demo is sound") }, sale_time: sale_time() }
}

pub fn demo_reader() -> Reader { Reader.usual(demo_auction().rules, sale_time()) }
