// Small hierarchies that the tests share.
import json
import ./hierarchy { Definitions, Hierarchy }

pub const sample_json: [u8] = embed "../test/hierarchy.json"

// This one has a character and a theme whose names read like relationships.
pub const lookalikes_json: [u8] = embed "../test/lookalikes.json"

// This one has characters whose names would be misread in a relationship.
pub const gothic_json: [u8] = embed "../test/gothic.json"

pub fn hierarchy_from(text: [u8]) -> Hierarchy { Hierarchy(json.decode_strict<Definitions>(text)) }

pub fn sample_hierarchy() -> Hierarchy { hierarchy_from(sample_json) }
