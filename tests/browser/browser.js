// Just enough of a browser to run a page's script and apply its style sheet. It throws on a
// selector that it doesn't know, so that a change to either can't pass by being ignored.
const vm = require("node:vm");

// The package's own markup closes every element but these, and quotes every value.
function parse(source) {
  const elements = [];
  let open = { children: [] };
  for (const [, slash, name, rest, text] of source.matchAll(/<(\/?)([a-z]\w*)([^>]*)>([^<]*)/g)) {
    if (slash) {
      open = open.parent;
      continue;
    }

    const pairs = [...rest.matchAll(/([\w-]+)(?:=(["'])(.*?)\2)?/g)];
    const attributes = Object.fromEntries(pairs.map(pair => [pair[1], pair[3] ?? ""]));
    const element = { name, attributes, text, parent: open, before: [...open.children], children: [] };
    open.children.push(element);
    elements.push(element);
    if (name !== "meta" && name !== "link") open = element;
  }

  return elements;
}

const classesOf = element => element.attributes.class?.split(" ") ?? [];
const ancestorsOf = element => element.parent.name ? [element.parent, ...ancestorsOf(element.parent)] : [];

function matches(element, selector, target) {
  const [, earlier, combinator, last] = selector.trim().match(/^(?:(.*?[^ ~>]) ([~>] )?)?([^ ]+)$/);
  const passes = last.match(/:not\(.*?\)|\[.*?\]|[.:#]?[\w-]+|./g).map(part => {
    if (part === ":target") return element === target;
    if (part === ":first-child") return element.before.length === 0;
    if (part.startsWith(":not(")) return !matches(element, part.slice(5, -1), target);
    if (/^\[\w+\]$/.test(part)) return part.slice(1, -1) in element.attributes;
    if (/^\.[\w-]+$/.test(part)) return classesOf(element).includes(part.slice(1));
    if (/^\w+$/.test(part)) return element.name === part;
    throw new Error(`can't read the selector ${selector}`);
  });

  if (passes.includes(false)) return false;
  const others = { "~ ": element.before, "> ": [element.parent] }[combinator] ?? ancestorsOf(element);
  return !earlier || others.some(other => matches(other, earlier, target));
}

// Opens `address` among `files`, which maps each path to its contents.
exports.open = (files, address) => {
  const url = new URL(address, "https://example.test/");
  const elements = parse(files[url.pathname.slice(1)]);
  const loaded = (name, attribute) => elements
    .filter(element => element.name === name)
    .map(element => files[element.attributes[attribute]] ?? "");

  const byId = id => elements.find(element => element.attributes.id === id);
  const target = () => elements.find(element => "id" in element.attributes
    && new URL(`#${element.attributes.id}`, url).hash === url.hash);
  const find = (among, selector) => among.find(element => matches(element, selector, target()));
  const exposed = element => element === undefined ? null : {
    href: element.attributes.href && new URL(element.attributes.href, url).href,
    classList: { contains: name => classesOf(element).includes(name) },
    querySelector: selector =>
      exposed(find(elements.filter(inner => ancestorsOf(inner).includes(element)), selector)),
  };

  const selectorsOf = declaration => [...loaded("link", "href").join("").matchAll(/([^{}]+)\{([^}]*)\}/g)]
    .filter(rule => declaration.test(rule[2]))
    .flatMap(rule => rule[1].split(","));

  const listeners = [];
  const tab = {
    forwardedTo: null,

    // Returns the opening words of each paragraph that the style sheet leaves in view.
    paragraphs() {
      const hiding = selectorsOf(/display:\s*none|visibility:\s*hidden/);
      const isHidden = element => hiding.some(selector => matches(element, selector, target()));
      return elements
        .filter(element => element.name === "p" && ![element, ...ancestorsOf(element)].some(isHidden))
        .map(element => element.text);
    },

    // Whether the style sheet stops the window above the element that the address names.
    stopsShort: () => selectorsOf(/scroll-margin/).some(selector => matches(target(), selector, target())),

    changeHash(hash) {
      url.hash = hash;
      for (const listener of listeners) listener();
    },
  };

  // A script that isn't deferred runs before the body has been read.
  const isDeferred = elements.every(element => element.name !== "script" || "defer" in element.attributes);
  const window = vm.createContext({
    document: {
      getElementById: id => isDeferred ? exposed(byId(id)) : null,
      querySelector: selector => isDeferred ? exposed(find(elements, selector)) : null,
    },
    location: {
      get hash() { return url.hash; },
      replace(href) { tab.forwardedTo = decodeURI(href.slice(url.origin.length + 1)); },
    },
    addEventListener(type, listener) { if (type === "hashchange") listeners.push(listener); },
  });

  for (const script of loaded("script", "src")) vm.runInContext(script, window);
  return tab;
};
