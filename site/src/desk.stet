// The study that's open, which is saved in the browser, and the table of bands that follows from
// it.
import storage
import ./rules/examples { Example }
import ./rules/plan { Plan }

live store = storage.slot("study", Example.hemoglobin.study())

pub live study = @store.value
pub live plan = Plan(@study)
