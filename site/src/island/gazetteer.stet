// The names and places of Orrasay, which is made up.
import ../rules/forms { District }

fn list_of(names: Str) -> List<Text> { names.words().list().map(name => "{name}") }

pub const womens_names = list_of("""
  Agnes Ailsa Alice Amina Anna Astrid Barbara Bridget Catherine Christina Clara Daisy Edith Eilidh
  Eleanor Elizabeth Elspeth Erin Esther Fiona Flora Freya Grace Greta Hannah Hazel Heather Helga
  Imogen Inga Iona Isabella Janet Jessie Joan Kasia Leah Lorna Lucy Maisie Margaret Marion Martha
  Maya Morag Nadia Niamh Olive Phoebe Priya Rebecca Rhona Rose Ruth Sigrid Sofia Sunniva Thora Una
  Victoria Wilma Yvonne Zara
  """)

pub const mens_names = list_of("""
  Adam Alasdair Alexander Andrew Angus Archie Arthur Bruce Callum Colin Daniel David Donald Douglas
  Duncan Edward Erlend Euan Fergus Finlay Fraser Gavin George Gilbert Gordon Hamish Harald Hector
  Hugh Iain Ivor Jacob James John Keith Kenneth Lachlan Laurence Lewis Magnus Malcolm Marek Murdo
  Neil Olaf Omar Oscar Patrick Peter Ravi Robert Rognvald Rory Samuel Sigurd Stuart Thomas Thorfinn
  Walter William Yusuf
  """)

pub const surnames = list_of("""
  Aith Anderson Baikie Bain Balfour Begum Brass Budge Cheyne Clouston Corrigall Coutts Craigie
  Cromarty Cursiter Delday Drever Duthie Eunson Firth Flett Foubister Garriock Georgeson Goudie
  Groat Halcrow Harcus Hay Heddle Hourston Inkster Irvine Isbister Jamieson Kirkness Kowalski
  Laurenson Leask Linklater Louttit Mainland Manson Marwick Mouat Muir Nicolson Nowak Okafor Omand
  Patel Peace Pottinger Rendall Ritch Sandison Scollay Seatter Shearer Silva Sinclair Skea Slater
  Spence Stout Swanney Tait Tulloch Umphray Velzian Wishart Wylie Yorston
  """)

// An enumerator's round. `houses` is how many there are in each of its streets.
pub data Round { district: District, enumerator: Text, streets: List<Text>, houses: Int }

fn round(district: District, enumerator: Str, streets: List<Text>, houses: Int) -> Round {
  Round { district, enumerator, streets, houses }
}

pub const rounds: List<Round> = [
  round(:fellside, "Col Scarth", ["Peat Road", "Ward Hill", "Mill Burn"], 24),
  round(:kirkton, "Ada Moar", ["Kirk Wynd", "Manse Lane", "Glebe Park"], 38),
  round(:kirkton, "Ben Learmonth", ["Market Street", "Bridge Street", "School Brae"], 36),
  round(:lanthorn, "Dina Rosie", ["College Road", "Beacon Walk"], 34),
  round(:norwick, "Effie Gunn", ["Skerry View", "Noust Road", "Tern Row"], 22),
  round(:norwick, "Finn Towrie", ["North Loan", "Broch Lane"], 28),
  round(:quayside, "Gail Norquoy", ["Shore Street", "Cooper's Close", "Net Loft"], 30),
  round(:quayside, "Hal Bews", ["Pier Road", "Herring Row"], 36),
  round(:sandgarth, "Isa Kelday", ["Links Road", "Dune End", "Kelp Green"], 38),
  round(:westing, "Jo Matches", ["Cliff Road", "Selkie Geo", "West Crofts"], 34),
]

// One household's address, and who collects its form.
pub data Address { household: Text, district: District, enumerator: Text }

fn addresses(households: [Str], district: District, enumerator: Str) -> List<Address> {
  households.map(household => Address { household, district, enumerator })
}

pub const halls = addresses(["Fulmar Hall", "Petrel Hall", "Skua Hall"], :lanthorn, "Dina Rosie")

pub const boats = addresses(
  ["MV Good Intent", "MV Silver Darling", "MV Aurora", "MV Provider"],
  :quayside,
  "Hal Bews",
)

pub const care_homes = addresses(["Eventide Home"], :sandgarth, "Isa Kelday")
pub const bunkhouses = addresses(["Quarry Bunkhouse", "Wind Farm Camp"], :fellside, "Col Scarth")
