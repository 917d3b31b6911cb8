// Rows as they were saved while a roof had only one slope. Old data is read with these types, so
// they mustn't change.
import server/store
import ../share/picks { Pick }
import ../share/plan { Load, Measurements, Plan, RowCount, one_slope }
import ../share/slates { Amount, Colour, Name, Note, Price, Slate }

pub data RoofV1 { name: Name, measurements: Measurements, picks: List<Pick> = [] }

pub RoofV1 is store.Row

pub data TermsV1 {
  roof_id: Text,
  roof_name: Name,
  plan: PlanV1,
  amount: Amount,
  message: Note,
  email: Text,
  made_at: Moment,
}

pub TermsV1 is store.Row

pub data PlanV1 { roof: Measurements, bands: List<BandV1> } where are_graded(bands)

pub data BandV1 {
  key lot: Int,
  name: Name,
  colour: Colour,
  slate: Slate,
  price: Price,
  rows: RowCount,
}

fn are_graded(bands: [BandV1]) -> Bool {
  claim result == every upper in 0..bands.size {
    every lower in 0..upper {
      bands[upper].slate.length <= bands[lower].slate.length
        and bands[upper].lot != bands[lower].lot
    }
  }

  for at, upper in bands {
    if bands[..at].any(lower => upper.slate.length > lower.slate.length or upper.lot == lower.lot) {
      return false
    }
  }

  true
}

pub fn PlanV1.upgraded(self) -> Plan {
  loads = @bands.map(band => {
    BandV1 { lot, name, colour, slate, price, rows } = band
    Load { lot, name, colour, slate, price, rows: [rows] }
  })

  Plan { slopes: one_slope(@roof), loads }
}
