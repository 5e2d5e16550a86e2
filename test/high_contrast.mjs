#!/usr/bin/env node
// Looks at the built page with high contrast, which a page test can't turn on. Something shows if
// taking it away changes the picture, so that's done with high contrast and without.
import { withTab } from "./support/chromium.mjs";

const faults = [];

async function click(tab, words) {
  await tab.run(async (words) => {
    const find = () => [...document.querySelectorAll("button")].find((it) => it.textContent.includes(words));
    while (!find()) await new Promise((resume) => setTimeout(resume, 20));
    find().click();
  }, words);
}

function setTheme(tab, theme) {
  const features = [
    { name: "forced-colors", value: theme ? "active" : "none" },
    { name: "prefers-color-scheme", value: theme ?? "light" },
    { name: "prefers-reduced-motion", value: "reduce" },
  ];
  return tab.send("Emulation.setEmulatedMedia", { features });
}

const wait = (tab, seconds) => tab.run((count) => playFrames(count), 4 * seconds);

// Plays a race's first field up to `stop`, pressing keys at the given seconds.
async function play(tab, title, [width, height], presses, stop) {
  await tab.send("Emulation.setDeviceMetricsOverride", { width, height, deviceScaleFactor: 1, mobile: false });
  await tab.send("Page.navigate", { url: tab.url });
  await click(tab, title);
  await click(tab, "Start the race");
  let now = -0.25; // The first frame only starts the clock.
  for (const [time, keys] of [...presses, [stop, ""]]) {
    await wait(tab, time - now);
    now = time;
    for (const key of keys) {
      for (const type of ["keyDown", "keyUp"]) await tab.send("Input.dispatchKeyEvent", { type, key });
    }
  }
}

async function watchAgain(tab, time) {
  await wait(tab, 80);
  await click(tab, "Watch it again");
  await tab.run((beat) => {
    const slider = document.querySelector("input");
    slider.value = beat;
    slider.dispatchEvent(new Event("input", { bubbles: true }));
  }, 4 * time);
}

// This runs in the page, and counts the pixels that are plainly of different colors.
async function countChanged(...pictures) {
  const [one, other] = await Promise.all(pictures.map(async (picture) => {
    const bitmap = await createImageBitmap(new Blob([Uint8Array.from(atob(picture), (it) => it.charCodeAt())]));
    const pen = new OffscreenCanvas(bitmap.width, bitmap.height).getContext("2d");
    pen.drawImage(bitmap, 0, 0);
    return pen.getImageData(0, 0, bitmap.width, bitmap.height).data;
  }));
  let count = 0;
  for (let at = 0; at < one.length; at += 4) {
    if ([0, 1, 2].some((color) => Math.abs(one[at + color] - other[at + color]) >= 80)) count++;
  }
  return count;
}

// This runs in the page. It sets or removes an attribute, and returns what it was.
function swapAttribute(selector, index, name, value) {
  const element = document.querySelectorAll(selector)[index];
  const was = element.getAttribute(name);
  if (name === "style") element.style.cssText = value ?? "";
  else if (value === null) element.removeAttribute(name);
  else element.setAttribute(name, value);
  return was;
}

async function picture(tab) {
  await tab.run(() => document.getAnimations().forEach((it) => it.finish()));
  return (await tab.send("Page.captureScreenshot", { optimizeForSpeed: true })).data;
}

// Each cue is an element, and a value for one of its attributes that takes the cue away. With high
// contrast, it has to keep most of its pixels, or enough to be plain if it's a large one.
async function expectShown(tab, moment, cues) {
  const usual = [];
  for (const theme of [null, "light", "dark"]) {
    await setTheme(tab, theme);
    const whole = await picture(tab);
    for (const [i, { title, selector, index = 0, name, value }] of cues.entries()) {
      const was = await tab.run(swapAttribute, selector, index, name, value);
      const pixels = await tab.run(countChanged, whole, await picture(tab));
      await tab.run(swapAttribute, selector, index, name, was);
      if (!theme) usual[i] = pixels;
      if (pixels === 0 || pixels < Math.min(0.8 * usual[i], 100)) {
        faults.push(`${moment}, ${theme ?? "usual"} colors: ${title} shows ${pixels} of ${usual[i]} pixels`);
      }
    }
  }
}

const hiding = { name: "style", value: "visibility: hidden" };

// The element with just this text, among those that match.
async function words(tab, selector, text) {
  const texts = await tab.run((selector) => [...document.querySelectorAll(selector)].map((it) => it.textContent), selector);
  return { title: `${selector} ${text}`, selector, index: texts.indexOf(text), ...hiding };
}

async function lookAtOpenLane(tab) {
  await play(tab, "The Fun Run", [900, 560], [[13, "2"], [16, "c"]], 16);
  for (const moment of ["The Fun Run at 16 s", "Its replay"]) {
    if (moment === "Its replay") await watchAgain(tab, 16);
    const cues = [
      await words(tab, ".marker-number", "2"),
      { title: "which lane is open", selector: ".lane", index: 1, name: "aria-pressed", value: "false" },
    ];
    for (const bib of ["12", "21", "19", "26"]) cues.push(await words(tab, ".bib-number", bib));
    await expectShown(tab, moment, cues);
  }
}

await withTab(process.env.SITE, lookAtOpenLane);
for (const fault of faults) console.error(fault);
process.exitCode = faults.length === 0 ? 0 : 1;
