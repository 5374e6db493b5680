// All that the lab has recorded. Whatever is printed is worked out afresh from this.
import json { Json }
import ./materials { Material }
import ./names { Name }

pub type Study { pub readonly materials: Map<Name, Material> }

pub Study is Json { is_saved = true }

pub fn Study.new() -> Study { Study { materials: Map() } }

// A material's values are the lab's choices and not observations, so a later row replaces them.
// Like every method that adds, this returns false if the study already had just this.
pub fn Study.set_material(edit self, name: Name, material: Material) -> Bool {
  if @materials.get(name) == material { return false }
  @materials[name] = material
  true
}
