#!/bin/sh
# Plays cloths in Chromium, in pages of several sizes, and looks at what's in view.
set -eu

command -v chromium > /dev/null || { echo "Chromium isn't installed" > "$SKIP_FILE"; exit 0; }

"$PROGRAM" -o usual.svg > /dev/null
"$PROGRAM" --years 1 --planet 1 -o shortest.svg > /dev/null
"$PROGRAM" --watch Parrot -o hurried.svg > /dev/null

cat > pages.html <<'HTML'
<!doctype html>
<body><script>
const faults = [];
let pagesSeen = 0;

function check(name, page) {
  const cloth = page.document;
  const roller = cloth.querySelector(".roller");
  const banner = roller.children[1];
  const hem = [...cloth.querySelectorAll("text")].find(text => /failed after|Nobody told/.test(text.textContent))
    .parentNode.closest("g[transform]");

  // An animation that ended while the page waited for its turn wouldn't be listed, so start afresh.
  const style = cloth.querySelector("style");
  style.remove();
  roller.getBoundingClientRect();
  cloth.querySelector("title").after(style);
  const animations = cloth.getAnimations();
  const end = element => element.getAnimations()[0].effect.getComputedTiming().endTime;
  const printing = end(roller), playing = end(cloth.documentElement);
  const seek = ms => animations.forEach(animation => { animation.pause(); animation.currentTime = ms; });
  const expect = (holds, fault) => { if (!holds) faults.push(`${name}: ${fault}`); };

  // Nothing is found at a point that's off the page, cropped, covered or under a scroll bar.
  const shows = (part, y) => part.contains(cloth.elementFromPoint(500, y));

  // The view starts to move in the first few seconds, so the moments are closer together there.
  for (let step = 0; step <= 30; step++) {
    const ms = (printing - 1) * (step / 30) ** 2;
    seek(ms);
    const { top, bottom } = banner.getBoundingClientRect();
    expect(shows(roller, top + 1) && shows(roller, bottom + 11), `the roller is at ${top} after ${ms} ms`);
  }

  if (page.innerHeight >= 900) {
    expect(Math.round(banner.getBoundingClientRect().top) == 620, "less of the cloth is shown");
  }

  for (const share of [0, 0.4, 0.75]) {
    seek(printing + share * (playing - printing));
    const { top, bottom } = hem.getBoundingClientRect();
    expect(shows(hem, top + 2) && shows(hem, bottom - 2), `the hem rests at ${top}`);
  }

  seek(playing);
  expect(cloth.querySelector(".rewind").getCTM().f == 0, "the finished cloth is left moved");
  pagesSeen++;
}

// The narrow page has a scroll bar along its bottom.
for (const [width, height] of [[1366, 600], [1024, 600], [1366, 650], [1366, 730], [1366, 900]]) {
  for (const src of ["usual.svg", "shortest.svg", "hurried.svg"]) {
    const frame = Object.assign(document.createElement("iframe"), { src, width, height });
    frame.onload = () => {
      check(`${src} in ${width} by ${height}`, frame.contentWindow);
      frame.remove();
    };
    document.body.append(frame);
  }
}

onload = () => { document.body.textContent = ["", ...faults, `${pagesSeen} pages, ${faults.length} faults`, ""].join("\n"); };
</script>
HTML

timeout 120 chromium --headless --no-sandbox --disable-gpu --user-data-dir=profile \
  --allow-file-access-from-files --dump-dom pages.html > seen 2> log
grep -qx '15 pages, 0 faults' seen || { cat log seen; exit 1; }
