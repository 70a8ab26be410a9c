{
  "delft": {
    "glaze": "#f6f3ea",
    "layers": [
      {"color": "#1b3f94", "band": [76, 96]},
      {"color": "#f6f3ea", "path": "M-8-76 A8 11 0 0 1 8-76Z", "repeat": 24},
      {"color": "#6f9bd8", "dot": [80, 3.2], "repeat": 24},
      {"color": "#f6f3ea", "dot": [90, 2], "repeat": 24, "turn": 7.5},
      {"color": "#1b3f94", "band": [69, 71]},
      {"color": "#6f9bd8", "path": "M0-30 C13-42 9-56 0-66 C-9-56-13-42 0-30", "repeat": 8, "turn": 22.5},
      {"color": "#1b3f94", "path": "M0-14 C17-30 14-48 0-60 C-14-48-17-30 0-14", "repeat": 8},
      {"color": "#f6f3ea", "path": "M0-24 Q6-38 0-50 Q-6-38 0-24", "repeat": 8},
      {"color": "#1b3f94", "band": [7, 12]},
      {"color": "#6f9bd8", "dot": [0, 4.5]}
    ]
  },
  "imari": {
    "glaze": "#c33a26",
    "layers": [
      {"color": "#e9b949", "band": [95, 101]},
      {"color": "#f8ecd4", "path": "M-8-55 L-15-84 Q0-96 15-84 L8-55 Q0-59-8-55", "repeat": 8},
      {"color": "#c33a26", "path": "M0-61 Q12-75 0-86 Q-12-75 0-61", "repeat": 8},
      {"color": "#e9b949", "path": "M0-58 5-66 0-74-5-66Z M0-76 5-83 0-90-5-83Z", "repeat": 8, "turn": 22.5},
      {"color": "#e9b949", "band": [42, 51]},
      {"color": "#7d1c1c", "band": [44, 49]},
      {"color": "#f8ecd4", "path": "M0-9 L4-31 A4 5 0 0 0-4-31Z", "repeat": 16},
      {"color": "#e9b949", "dot": [0, 10]}
    ]
  },
  "iznik": {
    "glaze": "#1fa3a8",
    "layers": [
      {"color": "#eef7f1", "band": [82, 96]},
      {"color": "#14407a", "path": "M-7-84 C-5-97 9-96 6-88 C3-92-1-89 7-84Z", "repeat": 32},
      {"color": "#14407a", "band": [78, 81]},
      {"color": "#eef7f1", "path": "M0-40 C15-44 9-60 15-70 L5-64 0-75-5-64-15-70 C-9-60-15-44 0-40", "repeat": 7},
      {"color": "#d2452f", "path": "M0-45 Q9-53 0-65 Q-9-53 0-45", "repeat": 7},
      {"color": "#14407a", "path": "M0-28 Q14-48-2-72 Q-7-48 0-28", "repeat": 7, "turn": 25.7},
      {"color": "#eef7f1", "dot": [18, 7.5], "repeat": 7},
      {"color": "#d2452f", "dot": [0, 8]}
    ]
  },
  "jade": {
    "glaze": "#2c8456",
    "layers": [
      {"color": "#a9d69a", "path": "M0-94 Q17-80 0-64 Q-17-80 0-94", "repeat": 20},
      {"color": "#6dba7e", "path": "M0-72 Q14-58 0-44 Q-14-58 0-72", "repeat": 20, "turn": 9},
      {"color": "#a9d69a", "path": "M0-50 Q9-38 0-26 Q-9-38 0-50", "repeat": 20},
      {"color": "#14573a", "path": "M0-88 3-80 0-71-3-80Z", "repeat": 20},
      {"color": "#e8c75a", "band": [96, 101]},
      {"color": "#e8c75a", "band": [19, 23]},
      {"color": "#e8c75a", "path": "M0 0 4-8 0-16-4-8Z", "repeat": 6}
    ]
  },
  "talavera": {
    "glaze": "#f4b728",
    "layers": [
      {"color": "#e0701c", "path": "M-10-94 10-94 0-73Z", "repeat": 24},
      {"color": "#1f3a86", "band": [93, 101]},
      {"color": "#fdf3d7", "dot": [77, 3], "repeat": 24, "turn": 7.5},
      {"color": "#1f3a86", "band": [65, 69]},
      {"color": "#fdf3d7", "path": "M0-20 C14-34 13-52 0-63 C-13-52-14-34 0-20", "repeat": 12},
      {"color": "#e0701c", "path": "M0-24 Q9-42 0-55 Q-9-42 0-24", "repeat": 12},
      {"color": "#1f3a86", "dot": [0, 22]},
      {"color": "#f4b728", "dot": [14, 3.4], "repeat": 8},
      {"color": "#fdf3d7", "dot": [0, 6]}
    ]
  }
}
