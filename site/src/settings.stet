// The editor's choices that outlast any one description.
import json { Json }
import storage
import ./numbering { Scheme }
import ./phone { Phone }

data Settings { scheme: Scheme = :simple, phone: Phone = :standard }
Settings is Json

live saved = storage.slot("settings", Settings {})

pub live scheme = @saved.value.scheme
pub live device = @saved.value.phone

pub fn set_scheme(chosen: Scheme) { @saved.change(it => it.scheme = chosen) }

pub fn set_device(chosen: Phone) { @saved.change(it => it.phone = chosen) }
