// The paths and their capacities.
import server/store
import ./units { Capacity, Name }

pub const max_paths = 10_000

pub data Plan { paths: store.Table<Name, Capacity> = store.Table() }

pub Plan is store.Tables
