import ../../src/brands { Brand }

// A brand's name, after a swatch of the color that it has in every drawing.
pub view BrandLabel(brand: Brand) {
  <span class="brand-name" style.--hue={brand.hue}>{brand.name}</span>
}
