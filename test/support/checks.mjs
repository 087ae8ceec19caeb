// What the scripts look for in a screenshot.

// Each check runs in the page, so it can use nothing else from this file but these helpers.
const helpers = [isShadeOf, dropsPoint];

// More than a third of each face shows its fur. Its eyes, ears and outline take up most of the rest.
export function facesShow(colorAt) {
  return [...document.querySelectorAll("#map .dot")].flatMap((dot) => {
    const fur = dot.matches(".cat") ? [255, 196, 77] : [211, 241, 255];
    const seen = [];
    for (let x = -9; x <= 9; x++) {
      for (let y = -9; y <= 9; y++) if (Math.hypot(x, y) <= 9) seen.push(colorAt(dot, x, y));
    }

    const furry = seen.filter((color) => color.every((part, i) => Math.abs(part - fur[i]) < 30));
    return 3 * furry.length > seen.length ? [] : [`the face at ${dot.style.transform} is hidden`];
  });
}

// Going out from a dot the way that its drop points, the shard's color ends in a white point, which
// is beyond the drop's round part. `offsets` says where to look for that, across the drop's axis.
export function dropsPoint(colorAt, offsets = [0]) {
  const hex = (color) => "#" + color.map((part) => part.toString(16).padStart(2, "0")).join("");
  return [...document.querySelectorAll("#map .pointer.exact")].flatMap((drop) => {
    // Another drop's rim may cross this one, so the color needn't reach right up to the point.
    let hasColor = false;
    for (let x = 13; x <= 34; x += 0.5) {
      hasColor ||= [-2, -1, 0, 1, 2].some((y) => hex(colorAt(drop, x, y)) === drop.getAttribute("fill"));
      if (hasColor && x >= 21 && offsets.some((y) => hex(colorAt(drop, x, y)) === "#ffffff")) return [];
    }

    return [`the point of the drop at ${drop.parentNode.style.transform} is hidden`];
  });
}

// The same, for a picture where a point is in plain sight but the pixel on its very axis is blended.
export function dropsPointNearAxis(colorAt) {
  return dropsPoint(colorAt, [-0.5, 0, 0.5]);
}

// Whether a color is a tint, though perhaps lighter or darker.
function isShadeOf(seen, tint) {
  const [a, b] = [seen, tint].map(([r, g, b]) => [r, g, b].map((part) => part - (r + g + b) / 3));
  const [strength, full] = [Math.hypot(...a), Math.hypot(...b)];
  return strength > 0.4 * full && a[0] * b[0] + a[1] * b[1] + a[2] * b[2] > 0.98 * strength * full;
}

// Each shard shows its own color somewhere. Drops have that color too, so this looks only where no
// dot is near.
export function shardsShow(colorAt) {
  const dots = [...document.querySelectorAll("#map .dot")].map((dot) => dot.getScreenCTM().inverse());
  return [...document.querySelectorAll("#map .glass")].flatMap((glass, index) => {
    const tint = glass.getAttribute("fill").match(/\w\w/g).map((part) => parseInt(part, 16));
    const corners = [...glass.points];
    const between = (a, b, part) => new DOMPoint(a.x + (b.x - a.x) * part, a.y + (b.y - a.y) * part);
    const toScreen = glass.getScreenCTM();
    const isClear = (at) => dots.map((dot) => at.matrixTransform(dot)).every(({ x, y }) => Math.hypot(x, y) > 35);
    let isCovered = true;
    for (const [i, corner] of corners.entries()) {
      const opposite = corners[(i + (corners.length >> 1)) % corners.length];
      for (let step = 1; step < 40; step++) {
        const at = between(corner, opposite, step / 40);
        if (!isClear(at.matrixTransform(toScreen))) continue;
        if (isShadeOf(colorAt(glass, at.x, at.y), tint)) return [];
        isCovered = false;
      }
    }

    return isCovered ? [] : [`shard ${index + 1} doesn't show its color`];
  });
}

// In the whole window, each shard shows a few square units of its glass, or the note names it with a
// swatch of that color. Fur or a drop of the same color doesn't count.
export function shardsShowOrAreNamed(colorAt) {
  const named = [...document.querySelectorAll(".too-thin .tint")].map((name) => getComputedStyle(name).borderLeftColor);
  return [...document.querySelectorAll("#map .glass")].flatMap((glass, index) => {
    const tint = glass.getAttribute("fill").match(/\w\w/g).map((part) => parseInt(part, 16));
    if (named.includes(getComputedStyle(glass).fill)) return [];
    const box = glass.getBBox();

    // A coarse look is enough for most.
    for (const step of [12, 1]) {
      let seen = 0;
      for (let x = box.x; x < box.x + box.width; x += step) {
        for (let y = box.y; y < box.y + box.height; y += step) {
          if (!glass.isPointInFill({ x, y }) || !isShadeOf(colorAt(glass, x, y), tint)) continue;
          const at = new DOMPoint(x, y).matrixTransform(glass.getScreenCTM());
          if (document.elementFromPoint(at.x, at.y).closest(".pane") && ++seen === 7) return [];
        }
      }
    }

    return [`shard ${index + 1} is neither seen nor named`];
  });
}

// Each stretch of a kept cut shows gold on it or just beside it, and there is one.
export function goldShows(colorAt) {
  const stretches = [...document.querySelectorAll("#map .gilding.over polyline")];
  if (stretches.length === 0) return ["no cut is gilded"];
  return stretches.flatMap((stretch) => {
    const [from, to] = stretch.points;
    const pixel = 1 / Math.hypot(stretch.getScreenCTM().a, stretch.getScreenCTM().b);
    const across = Math.atan2(to.y - from.y, to.x - from.x) + Math.PI / 2;
    const isGold = [-2, 0, 2].some((away) => {
      const x = 0.7 * from.x + 0.3 * to.x + away * pixel * Math.cos(across);
      const y = 0.7 * from.y + 0.3 * to.y + away * pixel * Math.sin(across);

      // The watched cut's gold halo is blended over it, which can round a part off by one.
      return colorAt(stretch, x, y).every((part, i) => Math.abs(part - [232, 185, 35][i]) <= 1);
    });
    return isGold ? [] : [`there's no gold along ${stretch.getAttribute("points")}`];
  });
}

// Each line of the grid is lighter than the glass beside it, and the two through the center are the
// lightest. The lead hides them. This is for a window with no cut, with no dot near where it looks.
export function gridShows(colorAt) {
  const light = (x, y) => colorAt(map, x, y).reduce((sum, part) => sum + part);
  const complaints = [];
  for (const [name, at] of [["x", (line) => light(line, -140)], ["y", (line) => light(140, line)]]) {
    // The map is painted from a whole pixel, which can be half a pixel from where it's measured.
    const strength = (line) => Math.max(at(line - 1), at(line), at(line + 1)) - (at(line - 6) + at(line + 6)) / 2;
    for (let line = -400; line <= 400; line += 20) {
      const isRight = line % 40 ? strength(line) < 10 : strength(line) > 30;
      if (!isRight) complaints.push(`the grid is wrong at ${name} = ${line}`);
      if (line && strength(line) > 0.8 * strength(0)) complaints.push(`${name} = ${line} is as strong as the center`);
    }
  }

  // Here a line runs under the lead at the window's rim.
  if (`${colorAt(map, 443.5, 0)}` !== "12,10,18") complaints.push("the grid is over the lead");
  return complaints;
}

// With nothing near it, a drop's round part shows too. This also fails if the page renames what the
// other checks look for, which would leave them nothing to check.
export function loneDropShows(colorAt) {
  const counts = [".dot", ".pointer.exact", ".glass"].map((name) => document.querySelectorAll(`#map ${name}`).length);
  if (`${counts}` !== "1,1,2") return [`the dots, drops and shards number ${counts}`];
  const drop = document.querySelector("#map .pointer.exact");
  const [fill, rim] = [colorAt(drop, -14.5, 0), colorAt(drop, -18, 0)];
  return `${fill}` === "184,33,79" && `${rim}` === "255,255,255" ? [] : [`the drop is ${fill} with a rim of ${rim}`];
}

// This runs in the page. It moves a tall line-up on by most of a window, and is false at its foot.
function scrollOn() {
  const view = document.querySelector(".view");
  const before = view.scrollTop;
  view.scrollTop += 0.8 * view.clientHeight;
  return view.scrollTop > before;
}

// What has to be scrolled to only needs to show at one of the stops.
export async function expectSeen(tab, what, layout, checks) {
  await tab.click(layout);
  let complaints = await tab.look(checks, helpers);
  while (complaints.length > 0 && (await tab.evaluate(`(${scrollOn})()`))) {
    const still = await tab.look(checks, helpers);
    complaints = complaints.filter((complaint) => still.includes(complaint));
  }

  await tab.evaluate(`document.querySelector(".view").scrollTop = 0`);
  for (const complaint of complaints) {
    console.error(`${what}, ${layout}: ${complaint}`);
    process.exitCode = 1;
  }
}

// `dropsApart` can give a round another check for its drops in Apart.
export async function expectEachRoundSeen(tab, map, { dropsApart = {} } = {}) {
  let round = 0;
  do {
    const what = `${map}, round ${++round}`;
    await expectSeen(tab, what, "Whole", [facesShow, dropsPoint, shardsShowOrAreNamed]);
    await expectSeen(tab, what, "Apart", [facesShow, dropsApart[round] ?? dropsPoint, shardsShow]);
    await expectSeen(tab, what, "Lined up", [facesShow, shardsShow]);
  } while (await tab.click("Cut again"));
}
