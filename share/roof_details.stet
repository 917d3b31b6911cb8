// What a roofer enters about a roof, in the form that measures it.
import ./plan { Slopes }
import ./slates { Name }
import ./spares { SparesPercent, no_spares }

// `spares_percent` is none if its field was left blank.
pub data RoofDetails { name: Name, slopes: Slopes, spares_percent: SparesPercent? = 0 }

// The percentage that's saved and priced.
pub fn RoofDetails.spares_asked(self) -> SparesPercent { @spares_percent else no_spares }
