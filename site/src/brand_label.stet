import ../../src/brands { Brand }

// A brand's name, after a swatch of the color that it has in every drawing.
pub view BrandLabel(brand: Brand) {
  <span class="brand-name" style.--hue={brand.hue}>{brand.name}</span>
}

// The blank comes first, so that an oversight can't give one brand what belongs to another.
pub view BrandOptions(choices: List<Brand>, blank: Str = "Brand…") {
  <option value="">{blank}</option>
  for brand in choices { <option value={brand.id}>{brand.name}</option> }
}
