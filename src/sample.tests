// The example's setup, and the small hierarchies that the tests share.
import json
import ../exchange { Setup }
import ./hierarchy { Definitions, Hierarchy }

// Harbor Lights and Starfall each have a Sam.
pub const example_setup: [u8] = embed "../example/setup.json"

pub const sample_json: [u8] = embed "../test/hierarchy.json"

// This one has a character and a theme whose names read like relationships.
pub const lookalikes_json: [u8] = embed "../test/lookalikes.json"

// This one has characters whose names would be misread in a relationship.
pub const gothic_json: [u8] = embed "../test/gothic.json"

pub fn example_definitions() -> Definitions { json.decode_strict<Setup>(example_setup).hierarchy }

pub fn definitions_from(text: [u8]) -> Definitions { json.decode_strict<Definitions>(text) }

pub fn hierarchy_from(text: [u8]) -> Hierarchy { Hierarchy(definitions_from(text)) }

pub fn sample_hierarchy() -> Hierarchy { hierarchy_from(sample_json) }
