// The farmer's choices as they stand, and all that follows from them.
import ./rules/choices { Choices, Field, Shed, Tariff }
import ./rules/clock { last_tick }
import ./rules/morning { record }
import ./rules/outcome { outcome }
import ./rules/plan { Plan }
import ./rules/running_cost { daily_charges }

var chosen = Choices {}

pub live shed = @chosen.shed
pub live field = @chosen.field
pub live tariff = @chosen.tariff

pub live built = Plan(@shed, @field)
pub live moments = record(@built)
pub live verdict = outcome(@moments[last_tick])
pub live charges = daily_charges(@moments[last_tick], @tariff)

pub fn set_shed(next: Shed) { @chosen.shed = next }

pub fn set_field(next: Field) { @chosen.field = next }

pub fn set_tariff(next: Tariff) { @chosen.tariff = next }
