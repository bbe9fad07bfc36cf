// Ready-made materials, to use as they are or to start from.
import colors { Color }
import ./library { Library }
import ./material { Code, Look, Material, Pattern }

pub table Block | label: Str       | pattern: Pattern | color: u32 | detail: u32 | product: Str {
  chalk         | "Chalk"          | :matte           | 0xf3efe6   | 0xc9c2b2    | "Flat emulsion"
  plaster       | "Plaster pink"   | :limewash        | 0xe2c4b0   | 0xc69c84    | "Limewash, two coats"
  sage          | "Sage"           | :limewash        | 0xaab49a   | 0x808e72    | "Limewash, two coats"
  ochre         | "Ochre"          | :matte           | 0xd0a04e   | 0x9c7229    | "Eggshell"
  clay          | "Red clay"       | :limewash        | 0xb56a4e   | 0x8c4630    | "Clay paint"
  ink           | "Ink blue"       | :matte           | 0x2c3e50   | 0x566a7e    | "Flat emulsion"
  forest        | "Forest"         | :paneled         | 0x3f5648   | 0x283a2f    | "Eggshell on beadboard"
  putty         | "Putty"          | :paneled         | 0xd5ccb9   | 0xb0a58e    | "Eggshell on beadboard"
  mist          | "Mist blue"      | :limewash        | 0xb4c3c9   | 0x879ca6    | "Limewash, two coats"
  butter        | "Butter"         | :matte           | 0xeedca6   | 0xc4ad6b    | "Flat emulsion"
  oxblood       | "Oxblood"        | :paneled         | 0x66302f   | 0x431b1b    | "Gloss on beadboard"
  charcoal      | "Charcoal"       | :matte           | 0x3a3937   | 0x5c5a56    | "Flat emulsion"
  oak           | "Oak parquet"    | :herringbone     | 0xc9a06b   | 0x8a6436    | "Oiled, 70 × 350 mm"
  ash           | "Pale ash"       | :planks          | 0xe0cba8   | 0xa98e66    | "Soaped, 180 mm boards"
  smoked        | "Smoked oak"     | :planks          | 0x7b5d43   | 0x45301f    | "Oiled, 180 mm boards"
  walnut        | "Walnut"         | :grain           | 0x70492f   | 0x3a2214    | "Veneer, hard wax"
  cherry        | "Cherry"         | :grain           | 0xb5754a   | 0x7c4323    | "Solid, satin lacquer"
  rattan        | "Rattan"         | :cane            | 0xdcbd86   | 0x6d5230    | "Open cane webbing"
  birch         | "Birch ply"      | :grain           | 0xe6d3ae   | 0xbfa273    | "Clear matte lacquer"
  ebony         | "Ebonized oak"   | :herringbone     | 0x3d342e   | 0x17120f    | "Stained, 70 × 350 mm"
  linen         | "Oatmeal linen"  | :weave           | 0xdcd1bc   | 0xa89a7e    | "Washed linen"
  indigo        | "Indigo linen"   | :weave           | 0x40587a   | 0x22334d    | "Heavy linen"
  rust          | "Rust velvet"    | :velvet          | 0xb05a30   | 0x6e2c10    | "Cotton velvet"
  moss          | "Moss velvet"    | :velvet          | 0x69713a   | 0x363d16    | "Cotton velvet"
  boucle        | "Cream bouclé"   | :boucle          | 0xebe3d3   | 0xbfb39b    | "Wool bouclé"
  ticking       | "Blue ticking"   | :stripe          | 0xeee8db   | 0x4d6683    | "Woven cotton"
  plaid         | "Mustard check"  | :check           | 0xe3c47e   | 0x9d6a1e    | "Brushed wool"
  berber        | "Berber wool"    | :diamond         | 0xe9e0cd   | 0x4a4038    | "Hand-knotted"
  fern          | "Fern print"     | :sprig           | 0xece5d2   | 0x5d7550    | "Block-printed cotton"
  blush         | "Blush velvet"   | :velvet          | 0xcf9c92   | 0x9a635a    | "Cotton velvet"
  peacock       | "Peacock velvet" | :velvet          | 0x22606a   | 0x0d343c    | "Mohair velvet"
  jute          | "Jute"           | :weave           | 0xb99c6e   | 0x7a5f38    | "Flat-woven"
  madder        | "Madder stripe"  | :stripe          | 0xeee3d0   | 0xa8483a    | "Woven cotton"
  kilim         | "Slate kilim"    | :diamond         | 0x4b5560   | 0xdfd4bd    | "Flat-woven wool"
  carrara       | "Carrara"        | :marble          | 0xecebe7   | 0x7f858c    | "Honed, 20 mm"
  nero          | "Nero marble"    | :marble          | 0x2a2b2d   | 0xd9d5cc    | "Polished, 20 mm"
  terrazzo      | "Terrazzo"       | :terrazzo        | 0xe5dccd   | 0xb8694a    | "Honed slab"
  zellige       | "Sea zellige"    | :zellige         | 0x56867e   | 0xdcdfd3    | "Glazed, 100 × 100 mm"
  terracotta    | "Terracotta"     | :zellige         | 0xbd7552   | 0xdfcdb6    | "Waxed, 150 × 150 mm"
  verde         | "Verde marble"   | :marble          | 0x35544a   | 0xcfdcd2    | "Polished, 20 mm"
  brass         | "Aged brass"     | :brushed         | 0xb8923f   | 0x735618    | "Unlacquered"
  steel         | "Black steel"    | :brushed         | 0x2e2f31   | 0x111112    | "Waxed"
  copper        | "Copper"         | :hammered        | 0xb8714a   | 0x73391c    | "Hand-beaten"
  nickel        | "Satin nickel"   | :brushed         | 0xb4b2ab   | 0x75736d    | "Plated"
}

pub fn Block.material(self) -> Material {
  look = Look { pattern: @pattern, color: color_of(@color), detail: color_of(@detail) }
  Material { name: @label, look, product: @product }
}

// What can be put on a surface: one of the project's materials, or a block that has no code yet.
pub type Pick = listed(Code) | block(Block)

pub fn Pick.material_in(self, library: Library) -> Material? {
  match self {
    :listed(code) => library.get(code)
    :block(block) => block.material()
  }
}

// The project's materials, and then the blocks that aren't among them.
pub fn choices(library: Library) -> List<(Pick, Material)> {
  unused = Block.all.filter(block => library.code_of(block.material()) is none)
  library.in_order().map(it => (Pick.listed(it.code), it.material))
    + unused.map(block => (Pick.block(block), block.material()))
}

fn color_of(hex: u32) -> Color {
  colors.rgb(u8.wrap(hex >> 16), u8.wrap(hex >> 8), u8.wrap(hex))
}

test "the catalog shows every pattern, and has no material twice" {
  materials = Block.all.map(block => block.material())
  expect Pattern.all.all(pattern => materials.any(it => it.look.pattern == pattern))
  expect materials.all(one => materials.count(other => other.is_same_as(one)) == 1)
}
