// Inputs that the tests of several modules share.
import time
import /src/conveyor { Reader }
import /src/rules { Rules, SaleOrder, Species }

pub const rules_json: Str = embed "../../demo/rules.json"
pub const demo_log: Str = embed "../../demo/catch.csv"
pub const demo_decisions: Str = embed "../../demo/decisions.csv"
pub const decided_report: Str = embed "../../demo/decided.txt"

pub const decided_list = """
  lot,box,line,weight_g
  1,1,8,9120
  1,1,9,10875
  1,2,10,7040
  2,1,11,2050
  3,1,14,520
  4,1,15,505
  5,1,4,575
  6,1,2,352
  6,1,3,401
  7,1,12,2055
  7,1,13,3015
  8,1,6,380
  inspection,,5,52
  inspection,,7,910

  """

pub fn demo_rules() -> Rules { rules.parse(rules_json) }
pub fn cod() -> Species { demo_rules().species[0] }

// The demo's rules, with this JSON as their sale order.
pub fn rules_with_order(value: Str) -> Text {
  rules_json.replace(`"species"`, `"sale_order": ` + value + `, "species"`)
}

pub const header = "boat,species,state,length_mm,weight_g,temp_c,caught_at"
pub const sound_line = "Ada,COD,whole,600,2000,1,2027-01-07T04:00:00Z"
pub const sale_time_text = "2027-01-07T05:00:00Z"

pub fn sale_time() -> Moment { time.parse(sale_time_text) else panic("that's a time") }

pub data Auction { rules: Rules, sale_time: Moment }

pub fn Auction.sold_by(self, sale_order: SaleOrder) -> Auction {
  Auction { ..self, rules: Rules { ..@rules, sale_order } }
}

pub fn demo_auction() -> Auction {
  Auction { rules: demo_rules() catch _ { panic("the demo is sound") }, sale_time: sale_time() }
}

pub fn demo_reader() -> Reader { Reader.with_usual_columns(demo_auction().rules, sale_time()) }
