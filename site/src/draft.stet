// The intake that's being filled in, which is saved in the browser as it changes.
import storage
import ./rules/examples

live saved = storage.slot("intake", examples.pierogi_shop())

pub live intake = @saved.value
