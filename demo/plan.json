{
  "scripts": {
    "acme": "demo/upgrade.sh acme",
    "birch": "demo/upgrade.sh birch",
    "cobalt": "demo/upgrade.sh cobalt",
    "dune": "demo/upgrade.sh dune"
  },
  "prompts": [
    {"wording": "Restart the service? [y/n]"},
    {"wording": "Drop * tables? [y/n]", "destructive": true}
  ],
  "vary": ["{name}", "done in {number}s"]
}
