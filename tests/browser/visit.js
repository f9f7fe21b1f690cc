// Visits old addresses in the files that site.stet prints, which come on standard input.
const assert = require("node:assert/strict");
const browser = require("./browser.js");

const files = JSON.parse(require("node:fs").readFileSync(0, "utf8"));
const moved = "Moved: ";

// An address, where the script sends its visitor, and the notices that are seen without it.
const visits = [
  ["index.html", null, []],
  ["index.html#stays", null, []],
  ["index.html#unknown", null, []],
  ["index.html#%", null, []],
  ["index.html#größe~20~3cT~3e", "guide.html#größe~20~3cT~3e", [moved]],
  ["index.html#old~20name", "index.html#new~20name", [moved]],
  ["index.html#removed", null, ["Removed: removed"]],

  // These pages are gone.
  ["merged.html", "guide.html#merged", [moved]],
  ["merged.html#kept", "guide.html#kept", [moved]],
  ["merged.html#lost", null, ["Removed: lost"]],
  ["merged.html#unknown", "guide.html#merged", [moved]],
  ["merged.html#%", "guide.html#merged", [moved]],
  ["dropped.html", null, ["Removed: dropped"]],
  ["dropped.html#saved", "guide.html#saved", [moved]],
];

for (const [address, destination, notices] of visits) {
  const tab = browser.open(files, address);
  assert.deepEqual([address, tab.forwardedTo, tab.paragraphs()], [address, destination, notices]);
}

// An old link on the page that's already open changes only the hash.
const tab = browser.open(files, "index.html");
tab.changeHash("#old~20name");
assert.equal(tab.forwardedTo, "index.html#new~20name");

// An element of the caller's isn't taken for a notice, though it has an id and a link.
assert.match(files["guide.html"], /<script/);
const guide = browser.open(files, "guide.html#guide~20note");
assert.equal(guide.forwardedTo, null);
assert.equal(guide.paragraphs().length, 1);

// Only a page's title and its notices are scrolled to from above, since nothing else is at the top.
for (const [path, contents] of Object.entries(files)) {
  for (const [tag, , id] of contents.matchAll(/<[^<]* id=(["'])(.*?)\1/g)) {
    const isAtTop = tag.includes("pagesets-forward") || contents.includes(`<main>\n${tag}`);
    assert.deepEqual([path, id, browser.open(files, `${path}#${id}`).stopsShort()], [path, id, isAtTop]);
  }
}

console.log("Every visit ended where it should.");
