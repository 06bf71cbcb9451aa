// The places that the speaker flees through. Each has its own list of words, which is written out
// as its map. The top left corner of each is left empty, for the Chair.
import ./plan { Plan }

pub table Place | title: Str  | blurb: Str {
  cloakroom     | "Cloakroom" | "He has got as far as his coat."
  tearoom       | "Tea Room"  | "He is sheltering behind the urn."
  library       | "Library"   | "He has shelved himself under Fiction."
  terrace       | "Terrace"   | "He was last seen hailing a barge."
  cellars       | "Cellars"   | "He has a lantern, and provisions for a week."
}

// The drawings are read when the site is built, so one with a bad list stops the build.
const plans: Plans = Place.all.map(place => Plan.read(drawing_of(place)))
type Plans = List<Plan> where it.size == Place.all.size

pub fn Place.plan(self) -> Plan { plans[Int(self)] }

table drawing_of(place: Place) -> Str {
  :cloakroom => cloakroom_drawing
  :tearoom   => tearoom_drawing
  :library   => library_drawing
  :terrace   => terrace_drawing
  :cellars   => cellars_drawing
}

const cloakroom_drawing = """
              BEG   PEG
           BIG   PIG   PEN
  TAG   BAG   BIN   PIN
     TAN   BAN   PAN
  """

const tearoom_drawing = """
        PAT   HAT   SAT
           HIT   SIT   SAP   TAP
  POT   HOT   HIP   SIP   TIP
     POP   HOP         TOP   TIN
                          TON
  """

const library_drawing = """
        LAD   BAD   PAD   MAD
     LED   BED   BAT   PAT   MAT
  LID   BID   BET   PET   PAN   MAN
     LIT   BIT   PIT   PEN   MEN
              BIN   PIN
  """

const terrace_drawing = """
        BAY   SAY   RAY   PAY
     BOY   SOY   SAW   RAW   PAW
  BUY   BOW   SOW   ROW   DIG   FIG
           BOG   HOG   DOG   FOG   FIR
        BUG   HUG   HOE   DOE   FOR
                 HUE   DUE
  """

const cellars_drawing = """
        HIM   RIM         BEG   PEG
     HAM   RAM   RIG   BIG   PIG   PET
  HUM   RUM   RAG   BAG   BIT   PIT
     HUG   RUG   RAT   BAT   BIN   PIN
  HOG   HUT   RUT   RAN   BAN   PAN
     HOT   ROT   RUN   BUN   PUN
  """
