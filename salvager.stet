// Pulls catalog records out of a damaged MARC export.

import ./src/marc

// Says whether the bytes are one record whose lengths, directory and terminators all agree.
export fn is_sound(record: [u8]) -> Bool { marc.is_sound(record) }
