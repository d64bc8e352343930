// The plan, which is saved in the browser, and what follows from it.
import storage
import ./rules/coverage
import ./rules/starters

live saved = storage.slot("night-call-plan", starters.example())

pub live plan = @saved.value
pub live night = @plan.night
pub live covered = coverage.of(@plan)
