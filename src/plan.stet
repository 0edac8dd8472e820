// The paths and their capacities.
import server/store
import ./units { Capacity, Name }

pub data Plan { paths: store.Table<Name, Capacity> = store.Table() }

pub Plan is store.Tables
