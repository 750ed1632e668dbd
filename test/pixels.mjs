// Reads the pixels of a screenshot. That's done in the page, since Node can't decode a PNG.

// This runs in the page, and gives it `pixels`.
export function addPixelTools() {
  // WCAG's formula for how light a color is, from 0 to 1.
  const linear = part => (part <= 10 ? part / 3295 : ((part / 255 + 0.055) / 1.055) ** 2.4);
  const lightness = ([red, green, blue]) => 0.2126 * linear(red) + 0.7152 * linear(green) + 0.0722 * linear(blue);

  // Whether two colors have WCAG's contrast of 3 to 1.
  function standOut(one, other) {
    const ratio = (lightness(one) + 0.05) / (lightness(other) + 0.05);
    return Math.max(ratio, 1 / ratio) >= 3;
  }

  // Takes a PNG in base64, and gives a function that lists the colors in a box of it.
  async function decode(png) {
    const bytes = Uint8Array.from(atob(png), letter => letter.charCodeAt(0));
    const picture = await createImageBitmap(new Blob([bytes]));
    const pen = new OffscreenCanvas(picture.width, picture.height).getContext("2d", { willReadFrequently: true });
    pen.drawImage(picture, 0, 0);
    return ({ x, y, width, height }) => {
      const { data } = pen.getImageData(x, y, width, height);
      const colors = [];
      for (let at = 0; at < data.length; at += 4) colors.push([data[at], data[at + 1], data[at + 2]]);
      return colors;
    };
  }

  window.pixels = { lightness, standOut, decode };
}
