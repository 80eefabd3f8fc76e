// A basket of pending changes to keyed records, any portion of which can be applied or discarded.

pub module

import ./records

pub type Fields = records.Fields
pub type Name = records.Name
pub type NameTaken = records.NameTaken
pub type Record = records.Record
pub type Records = records.Records
pub type Slot = records.Slot
