// A small hierarchy that the tests share.
import json
import ./hierarchy { Definitions, Hierarchy }

pub const sample_json: [u8] = embed "../test/hierarchy.json"

pub fn hierarchy_from(text: [u8]) -> Hierarchy { Hierarchy(json.decode_strict<Definitions>(text)) }

pub fn sample_hierarchy() -> Hierarchy { hierarchy_from(sample_json) }
