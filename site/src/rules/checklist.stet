// The area's checklist. The birds are real, and every number is made up.

// What a bird can be put down as when nobody could tell its species. Each group lies in a wider
// one, as the scaups do among the ducks, and `bird` holds them all.
pub table Group | wider: Group {
  bird          | :bird
  goose         | :bird
  swan          | :bird
  duck          | :bird
  scaup         | :duck
  grebe         | :bird
  shorebird     | :bird
  gull          | :bird
  tern          | :bird
  loon          | :bird
  heron         | :bird
  hawk          | :bird
  accipiter     | :hawk
  owl           | :bird
  woodpecker    | :bird
  falcon        | :bird
  crow          | :bird
  swallow       | :bird
  wren          | :bird
  thrush        | :bird
  waxwing       | :bird
  finch         | :bird
  sparrow       | :bird
  blackbird     | :bird
  warbler       | :bird
}

// `covers` only has to look one step up, because the groups go no deeper than this.
claim every group: Group { group.wider.wider == :bird }

pub fn Group.covers(self, other: Group) -> Bool {
  self == other or self == other.wider or self == :bird
}

// The species, in the order of a field guide. `usual` has the most birds that one sighting usually
// holds in winter, spring, summer and autumn, where 0 means that the species is rare then.
pub table Listed           | title: Str                 | code: Str | group: Group | usual: [Int; 4] {
  snow_goose               | "Snow Goose"               | "SNGO"    | :goose       | [60, 300, 0, 400]
  brant                    | "Brant"                    | "BRAN"    | :goose       | [250, 300, 0, 200]
  canada_goose             | "Canada Goose"             | "CANG"    | :goose       | [500, 300, 120, 600]
  mute_swan                | "Mute Swan"                | "MUSW"    | :swan        | [20, 12, 12, 20]
  tundra_swan              | "Tundra Swan"              | "TUSW"    | :swan        | [0, 15, 0, 20]
  wood_duck                | "Wood Duck"                | "WODU"    | :duck        | [4, 20, 25, 40]
  gadwall                  | "Gadwall"                  | "GADW"    | :duck        | [50, 40, 10, 60]
  eurasian_wigeon          | "Eurasian Wigeon"          | "EUWI"    | :duck        | [0, 0, 0, 0]
  american_wigeon          | "American Wigeon"          | "AMWI"    | :duck        | [80, 60, 0, 120]
  mallard                  | "Mallard"                  | "MALL"    | :duck        | [200, 100, 80, 250]
  american_black_duck      | "American Black Duck"      | "ABDU"    | :duck        | [150, 60, 20, 150]
  northern_pintail         | "Northern Pintail"         | "NOPI"    | :duck        | [25, 40, 0, 50]
  green_winged_teal        | "Green-winged Teal"        | "GWTE"    | :duck        | [60, 120, 0, 150]
  greater_scaup            | "Greater Scaup"            | "GRSC"    | :scaup       | [400, 200, 0, 200]
  lesser_scaup             | "Lesser Scaup"             | "LESC"    | :scaup       | [80, 80, 0, 100]
  king_eider               | "King Eider"               | "KIEI"    | :duck        | [0, 0, 0, 0]
  common_eider             | "Common Eider"             | "COEI"    | :duck        | [300, 150, 30, 300]
  long_tailed_duck         | "Long-tailed Duck"         | "LTDU"    | :duck        | [80, 60, 0, 40]
  bufflehead               | "Bufflehead"               | "BUFF"    | :duck        | [90, 60, 0, 70]
  common_goldeneye         | "Common Goldeneye"         | "COGO"    | :duck        | [60, 30, 0, 20]
  hooded_merganser         | "Hooded Merganser"         | "HOME"    | :duck        | [30, 20, 6, 40]
  red_breasted_merganser   | "Red-breasted Merganser"   | "RBME"    | :duck        | [80, 100, 0, 80]
  wild_turkey              | "Wild Turkey"              | "WITU"    | :bird        | [35, 25, 25, 35]
  horned_grebe             | "Horned Grebe"             | "HOGR"    | :grebe       | [20, 25, 0, 12]
  rock_pigeon              | "Rock Pigeon"              | "ROPI"    | :bird        | [150, 100, 100, 150]
  mourning_dove            | "Mourning Dove"            | "MODO"    | :bird        | [60, 25, 30, 70]
  killdeer                 | "Killdeer"                 | "KILL"    | :shorebird   | [3, 12, 20, 30]
  sanderling               | "Sanderling"               | "SAND"    | :shorebird   | [120, 200, 150, 400]
  dunlin                   | "Dunlin"                   | "DUNL"    | :shorebird   | [400, 300, 0, 600]
  greater_yellowlegs       | "Greater Yellowlegs"       | "GRYE"    | :shorebird   | [0, 30, 25, 50]
  bonapartes_gull          | "Bonaparte's Gull"         | "BOGU"    | :gull        | [30, 80, 0, 100]
  laughing_gull            | "Laughing Gull"            | "LAGU"    | :gull        | [0, 60, 150, 200]
  ring_billed_gull         | "Ring-billed Gull"         | "RBGU"    | :gull        | [300, 200, 60, 300]
  herring_gull             | "Herring Gull"             | "HERG"    | :gull        | [500, 300, 250, 500]
  iceland_gull             | "Iceland Gull"             | "ICGU"    | :gull        | [3, 2, 0, 0]
  glaucous_gull            | "Glaucous Gull"            | "GLGU"    | :gull        | [0, 0, 0, 0]
  great_black_backed_gull  | "Great Black-backed Gull"  | "GBBG"    | :gull        | [80, 60, 60, 100]
  least_tern               | "Least Tern"               | "LETE"    | :tern        | [0, 20, 60, 10]
  common_tern              | "Common Tern"              | "COTE"    | :tern        | [0, 80, 200, 150]
  red_throated_loon        | "Red-throated Loon"        | "RTLO"    | :loon        | [15, 25, 0, 40]
  common_loon              | "Common Loon"              | "COLO"    | :loon        | [15, 20, 3, 20]
  double_crested_cormorant | "Double-crested Cormorant" | "DCCO"    | :bird        | [10, 150, 150, 400]
  great_blue_heron         | "Great Blue Heron"         | "GBHE"    | :heron       | [6, 10, 12, 15]
  great_egret              | "Great Egret"              | "GREG"    | :heron       | [0, 15, 30, 30]
  snowy_egret              | "Snowy Egret"              | "SNEG"    | :heron       | [0, 15, 40, 25]
  turkey_vulture           | "Turkey Vulture"           | "TUVU"    | :bird        | [8, 25, 15, 40]
  osprey                   | "Osprey"                   | "OSPR"    | :hawk        | [0, 6, 10, 8]
  northern_harrier         | "Northern Harrier"         | "NOHA"    | :hawk        | [4, 3, 2, 5]
  sharp_shinned_hawk       | "Sharp-shinned Hawk"       | "SSHA"    | :accipiter   | [2, 4, 0, 12]
  coopers_hawk             | "Cooper's Hawk"            | "COHA"    | :accipiter   | [2, 3, 3, 5]
  bald_eagle               | "Bald Eagle"               | "BAEA"    | :hawk        | [4, 3, 3, 4]
  red_tailed_hawk          | "Red-tailed Hawk"          | "RTHA"    | :hawk        | [4, 5, 4, 8]
  eastern_screech_owl      | "Eastern Screech-Owl"      | "EASO"    | :owl         | [2, 2, 5, 2]
  great_horned_owl         | "Great Horned Owl"         | "GHOW"    | :owl         | [2, 4, 4, 2]
  snowy_owl                | "Snowy Owl"                | "SNOW"    | :owl         | [0, 0, 0, 0]
  short_eared_owl          | "Short-eared Owl"          | "SEOW"    | :owl         | [3, 0, 0, 2]
  belted_kingfisher        | "Belted Kingfisher"        | "BEKI"    | :bird        | [2, 3, 5, 3]
  red_bellied_woodpecker   | "Red-bellied Woodpecker"   | "RBWO"    | :woodpecker  | [6, 6, 6, 6]
  downy_woodpecker         | "Downy Woodpecker"         | "DOWO"    | :woodpecker  | [10, 10, 10, 10]
  hairy_woodpecker         | "Hairy Woodpecker"         | "HAWO"    | :woodpecker  | [4, 4, 4, 4]
  northern_flicker         | "Northern Flicker"         | "NOFL"    | :woodpecker  | [6, 15, 8, 25]
  merlin                   | "Merlin"                   | "MERL"    | :falcon      | [2, 2, 0, 4]
  peregrine_falcon         | "Peregrine Falcon"         | "PEFA"    | :falcon      | [2, 2, 2, 3]
  eastern_phoebe           | "Eastern Phoebe"           | "EAPH"    | :bird        | [0, 8, 8, 12]
  northern_shrike          | "Northern Shrike"          | "NSHR"    | :bird        | [0, 0, 0, 0]
  blue_jay                 | "Blue Jay"                 | "BLJA"    | :bird        | [25, 50, 20, 80]
  american_crow            | "American Crow"            | "AMCR"    | :crow        | [200, 50, 40, 150]
  fish_crow                | "Fish Crow"                | "FICR"    | :crow        | [10, 25, 20, 40]
  black_capped_chickadee   | "Black-capped Chickadee"   | "BCCH"    | :bird        | [40, 30, 25, 40]
  tufted_titmouse          | "Tufted Titmouse"          | "TUTI"    | :bird        | [20, 15, 15, 20]
  horned_lark              | "Horned Lark"              | "HOLA"    | :bird        | [80, 30, 0, 50]
  tree_swallow             | "Tree Swallow"             | "TRES"    | :swallow     | [0, 150, 300, 2000]
  barn_swallow             | "Barn Swallow"             | "BARS"    | :swallow     | [0, 40, 80, 60]
  golden_crowned_kinglet   | "Golden-crowned Kinglet"   | "GCKI"    | :bird        | [12, 20, 0, 30]
  white_breasted_nuthatch  | "White-breasted Nuthatch"  | "WBNU"    | :bird        | [10, 10, 10, 10]
  carolina_wren            | "Carolina Wren"            | "CARW"    | :wren        | [6, 8, 8, 8]
  marsh_wren               | "Marsh Wren"               | "MAWR"    | :wren        | [0, 10, 20, 6]
  european_starling        | "European Starling"        | "EUST"    | :bird        | [1000, 300, 500, 2000]
  gray_catbird             | "Gray Catbird"             | "GRCA"    | :bird        | [0, 20, 30, 25]
  eastern_bluebird         | "Eastern Bluebird"         | "EABL"    | :thrush      | [15, 10, 12, 25]
  hermit_thrush            | "Hermit Thrush"            | "HETH"    | :thrush      | [2, 8, 0, 10]
  american_robin           | "American Robin"           | "AMRO"    | :thrush      | [150, 150, 60, 300]
  bohemian_waxwing         | "Bohemian Waxwing"         | "BOWA"    | :waxwing     | [0, 0, 0, 0]
  cedar_waxwing            | "Cedar Waxwing"            | "CEDW"    | :waxwing     | [60, 80, 30, 120]
  house_sparrow            | "House Sparrow"            | "HOSP"    | :sparrow     | [80, 50, 80, 100]
  house_finch              | "House Finch"              | "HOFI"    | :finch       | [40, 25, 25, 50]
  red_crossbill            | "Red Crossbill"            | "RECR"    | :finch       | [0, 0, 0, 0]
  american_goldfinch       | "American Goldfinch"       | "AMGO"    | :finch       | [50, 40, 30, 70]
  snow_bunting             | "Snow Bunting"             | "SNBU"    | :bird        | [100, 0, 0, 80]
  american_tree_sparrow    | "American Tree Sparrow"    | "ATSP"    | :sparrow     | [30, 10, 0, 12]
  dark_eyed_junco          | "Dark-eyed Junco"          | "DEJU"    | :sparrow     | [60, 50, 0, 80]
  white_throated_sparrow   | "White-throated Sparrow"   | "WTSP"    | :sparrow     | [40, 50, 0, 70]
  savannah_sparrow         | "Savannah Sparrow"         | "SAVS"    | :sparrow     | [6, 20, 15, 40]
  song_sparrow             | "Song Sparrow"             | "SOSP"    | :sparrow     | [20, 30, 30, 40]
  red_winged_blackbird     | "Red-winged Blackbird"     | "RWBL"    | :blackbird   | [40, 400, 120, 800]
  common_grackle           | "Common Grackle"           | "COGR"    | :blackbird   | [10, 400, 150, 1500]
  yellow_warbler           | "Yellow Warbler"           | "YEWA"    | :warbler     | [0, 25, 25, 6]
  yellow_rumped_warbler    | "Yellow-rumped Warbler"    | "YRWA"    | :warbler     | [25, 60, 0, 150]
  northern_cardinal        | "Northern Cardinal"        | "NOCA"    | :bird        | [20, 15, 15, 20]
}

// The subspecies that can be told apart in the field.
pub table Form     | species: Listed        | label: Str      | is_rare: Bool {
  atlantic_brant   | :brant                 | "Atlantic"      | false
  black_brant      | :brant                 | "Black"         | true
  american_teal    | :green_winged_teal     | "American"      | false
  eurasian_teal    | :green_winged_teal     | "Eurasian"      | true
  kumliens_gull    | :iceland_gull          | "Kumlien's"     | false
  thayers_gull     | :iceland_gull          | "Thayer's"      | true
  slate_junco      | :dark_eyed_junco       | "Slate-colored" | false
  oregon_junco     | :dark_eyed_junco       | "Oregon"        | true
  ipswich_sparrow  | :savannah_sparrow      | "Ipswich"       | false
  myrtle_warbler   | :yellow_rumped_warbler | "Myrtle"        | false
  audubons_warbler | :yellow_rumped_warbler | "Audubon's"     | true
}

pub fn Form.title(self) -> Text { "{@species.title} ({@label})" }
