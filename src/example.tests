// The example pack, Hollow Peaks, in the fake disk's folder "pack".
import io
import json
import system { FakeDisk }
import ./definition { Definition }
import ./driver { down }
import ./field { Field }
import ./mods { Change }

const example_mods = embed "../example/mods/"
const example_pack: [u8] = embed "../example/pack.json"

pub const hard_times = "pack/mods/hard_times.json"  // the last of its mods
pub const diamond = Field.weight("gems", "diamond")

// The keys that lead from the first screen to a weight in the Tables panel.
pub const to_saddle_weight = down.repeat(3)
pub const to_diamond_weight = down.repeat(12)

// The same, to an item in the Odds panel.
pub const to_diamond_odds = "\t" + down
pub const to_portal_key_odds = "\t" + down.repeat(5)

pub fn example_disk() -> FakeDisk {
  var disk = FakeDisk.new()
  disk.files["pack/pack.json"] = copy example_pack
  for (name, bytes) in example_mods { disk.files["pack/mods/{name}"] = copy bytes }
  disk
}

// Adds a change, which is given as JSON, to the end of hard_times.
pub fn update_mod(change: Str) {
  var mod = mods.parse(io.read(hard_times))
  mod.changes.push(json.decode_strict<Change>(change))
  io.save(hard_times, json.encode(mod))
}

// Puts this pack in the example's place.
pub fn put_pack(pack: Definition) { io.save("pack/pack.json", json.encode(pack)) }
