// The diocese's decisions for one year's assessment, as they're written in policy.json.
import json { Json }
import ./bands { Bands }
import ./caps { Caps }
import ./history { Period }
import ./income { Exemptions }
import ./money { Amount, Percent }
import ./register { Year }

pub data Policy is Json {
  diocese: Text,
  year: Year,
  target: Amount,
  average: Period,
  bands: Bands,
  caps: Caps = Caps {},
  minimum: Amount = 0,
  exemptions: Exemptions = Map(),
  estimate_uplift_percent: Percent = 0,
} where average.to < year, "the years that are averaged have to end before the year that's assessed"

// A name that isn't known is refused, or a misspelled cap would be no cap.
pub fn parse(text: Str) -> Policy { json.decode_strict<Policy>(text) }
