// Reads the browser's copy of the cases.
import json
import ./cabinet { Cabinet }

pub fn read_cabinet(text: Str) -> Cabinet? { json.try_decode<Cabinet>(text) }
