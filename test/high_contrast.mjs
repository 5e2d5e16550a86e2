#!/usr/bin/env node
// Looks at the built page with high contrast, which a page test can't turn on. Something shows if
// taking it away changes the picture, so that's done with high contrast and without.
import { withTab } from "./support/chromium.mjs";

const faults = [];

async function click(tab, words) {
  await tab.run(async (words) => {
    const find = () => [...document.querySelectorAll("button")].find((it) => it.textContent.includes(words));
    while (!find()) await new Promise((resume) => setTimeout(resume, 20));
    find().click();
  }, words);
}

function setTheme(tab, theme) {
  const features = [
    { name: "forced-colors", value: theme ? "active" : "none" },
    { name: "prefers-color-scheme", value: theme ?? "light" },
    { name: "prefers-reduced-motion", value: "reduce" },
  ];
  return tab.send("Emulation.setEmulatedMedia", { features });
}

const wait = (tab, seconds) => tab.run((count) => playFrames(count), 4 * seconds);

// Plays a race's first field up to `stop`, pressing keys at the given seconds.
async function play(tab, title, [width, height], presses, stop) {
  await tab.send("Emulation.setDeviceMetricsOverride", { width, height, deviceScaleFactor: 1, mobile: false });
  await tab.send("Page.navigate", { url: tab.url });
  await click(tab, title);
  await click(tab, "Start the race");
  let now = -0.25; // The first frame only starts the clock.
  for (const [time, keys] of [...presses, [stop, ""]]) {
    await wait(tab, time - now);
    now = time;
    for (const key of keys) {
      for (const type of ["keyDown", "keyUp"]) await tab.send("Input.dispatchKeyEvent", { type, key });
    }
  }
}

async function watchAgain(tab, time) {
  await wait(tab, 80);
  await click(tab, "Watch it again");
  await tab.run((beat) => {
    const slider = document.querySelector("input");
    slider.value = beat;
    slider.dispatchEvent(new Event("input", { bubbles: true }));
  }, 4 * time);
}

// This runs in the page, and counts the pixels that are plainly of different colors.
async function countChanged(...pictures) {
  const [one, other] = await Promise.all(pictures.map(async (picture) => {
    const bitmap = await createImageBitmap(new Blob([Uint8Array.from(atob(picture), (it) => it.charCodeAt())]));
    const pen = new OffscreenCanvas(bitmap.width, bitmap.height).getContext("2d");
    pen.drawImage(bitmap, 0, 0);
    return pen.getImageData(0, 0, bitmap.width, bitmap.height).data;
  }));
  let count = 0;
  for (let at = 0; at < one.length; at += 4) {
    if ([0, 1, 2].some((color) => Math.abs(one[at + color] - other[at + color]) >= 80)) count++;
  }
  return count;
}

// This runs in the page. It takes a cue away, and leaves `putBack` to undo that.
function takeAway({ selector, index = 0, style, dropClass, dropAttribute, value }) {
  const element = document.querySelectorAll(selector)[index];
  const was = element.cloneNode();
  if (style) element.style.cssText += style;
  if (dropClass) element.classList.remove(dropClass);
  if (dropAttribute) element.removeAttribute(dropAttribute);
  if (value) element.value = value;
  window.putBack = () => {
    element.style.cssText = was.style.cssText;
    if (dropClass) element.classList.add(dropClass);
    if (dropAttribute) element.setAttribute(dropAttribute, was.getAttribute(dropAttribute));
    if (value) element.value = was.value;
  };
}

async function picture(tab) {
  await tab.run(() => document.getAnimations().forEach((it) => it.finish()));
  return (await tab.send("Page.captureScreenshot", { optimizeForSpeed: true })).data;
}

// With high contrast, each cue has to keep most of its pixels, or enough to be plain if it's large.
// `least` is how many it needs whatever it has in the usual colors.
async function expectShown(tab, moment, cues) {
  const usual = [];
  for (const theme of [null, "light", "dark"]) {
    await setTheme(tab, theme);
    const whole = await picture(tab);
    for (const [i, cue] of cues.entries()) {
      await tab.run(takeAway, cue);
      const pixels = await tab.run(countChanged, whole, await picture(tab));
      await tab.run(() => putBack());
      if (!theme) usual[i] = pixels;
      if (theme && pixels < Math.max(Math.min(0.8 * usual[i], 100), cue.least ?? 1)) {
        faults.push(`${moment}, ${theme} theme: ${cue.title} shows ${pixels} of ${usual[i]} pixels`);
      }
    }
  }
}

const hidden = "visibility: hidden";
const openLane = { title: "which lane is open", selector: ".lane[aria-pressed=true]", dropAttribute: "aria-pressed" };

// The element with just this text, among those that match.
async function words(tab, selector, text) {
  const texts = await tab.run((selector) => [...document.querySelectorAll(selector)].map((it) => it.textContent), selector);
  return { title: `${selector} ${text}`, selector, index: texts.indexOf(text), style: hidden };
}

async function lookAtOpenLane(tab) {
  await play(tab, "The Fun Run", [900, 560], [[13, "2"], [16, "c"]], 16);
  for (const moment of ["The Fun Run at 16 s", "Its replay"]) {
    if (moment === "Its replay") await watchAgain(tab, 16);
    const frame = { title: "the open lane's frame", selector: ".open-lane", style: hidden, least: 2000 };
    const cues = [openLane, frame, await words(tab, ".marker-number", "2")];
    for (const bib of ["12", "21", "19", "26"]) cues.push(await words(tab, ".bib-number", bib));
    await expectShown(tab, moment, cues);
  }
}

// This runs in the page. It finds one of each kind of word and shape, so a part that's added later
// is looked at too. The ground's drawing keeps its colors, so there it looks at what could be
// covered: the rope, a runner who has stopped, and every number.
function findParts() {
  const parts = new Map();
  document.querySelectorAll(".race *").forEach((element, index) => {
    const isWanted = element.matches(".picture svg *")
      ? element.matches(".rope, .blockage, .question, .pose-doubled_over, .line, .bib-number, .marker-number")
      : element.children.length === 0 || [...element.childNodes].some((it) => it.nodeType === Node.TEXT_NODE && it.data);
    const within = (selector) => element.closest(selector)?.getAttribute("class") ?? "";
    const number = element.matches("text") ? element.textContent : "";
    const title = `<${element.tagName}>${number} in [${within("[class]")}] of [${within("button")}]`;
    if (isWanted && !parts.has(title)) parts.set(title, index);
  });
  return [...parts];
}

// What's told by a color or a shape, and not by words.
const signals = [
  openLane,
  { title: "which volunteer is picked", selector: ".desk[aria-pressed=true]", dropAttribute: "aria-pressed" },
  { title: "that a desk needs someone", selector: ".desk.urgent", dropClass: "urgent" },
  { title: "that a card is needed", selector: ".cards.urgent", dropClass: "urgent" },
  { title: "that a lane is nearly full", selector: ".tight", dropClass: "tight" },
  { title: "that there's advice", selector: ".pressing", dropClass: "pressing" },
  { title: "that a number is gray", selector: ".call [aria-disabled=true]", dropAttribute: "aria-disabled" },
  { title: "a bubble's time", selector: ".bubble", style: "--left: 0%" },
];

const slider = [
  { title: "the slider", selector: "input", style: hidden },
  { title: "the slider's thumb", selector: "input", value: "0" },
];

// At 36 s there's a stall, a gray photograph, a volunteer singled out, and a swing with no card.
const countyOpening = [
  [11.75, "z"], [13, "2c"], [20.25, "f"], [21.75, "3c"], [25.5, "t"], [26.25, "1c"], [29.25, "4c"],
  [32.5, "2c"], [33, "f"], [35.5, "3"], [36, "zq"],
];

async function lookAtBusyRace(tab, size) {
  await play(tab, "County Classic", size, countyOpening, 36);
  for (const isReplay of [false, true]) {
    if (isReplay) await watchAgain(tab, 36);
    const parts = (await tab.run(findParts)).map(([title, index]) => (
      { title, selector: ".race *", index, style: hidden, least: 0 }
    ));
    const moment = `The County Classic${isReplay ? "'s replay" : ""} at ${size.join("x")}`;
    await expectShown(tab, moment, [...parts, ...signals, ...(isReplay ? slider : [])]);
  }
}

await Promise.all([
  withTab(process.env.SITE, lookAtOpenLane),
  withTab(process.env.SITE, (tab) => lookAtBusyRace(tab, [900, 700])),
  withTab(process.env.SITE, (tab) => lookAtBusyRace(tab, [390, 800])),
]);
for (const fault of faults) console.error(fault);
process.exitCode = faults.length === 0 ? 0 : 1;
