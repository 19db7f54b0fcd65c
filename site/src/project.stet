// The state of the page.
import ./rules/samples { Sample }

pub live plan = Sample.rose_garden.plan()
pub live blanket = @plan.blanket()
