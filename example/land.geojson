{"type":"MultiPolygon","coordinates":[[[
  [3.95,55.0],[3.976,55.014],[3.987,55.028],[3.98,55.042],[3.967,55.056],[3.966,55.07],
  [3.985,55.086],[4.018,55.104],[4.047,55.123],[4.058,55.141],[4.051,55.157],[4.04,55.172],
  [4.038,55.188],[4.05,55.208],[4.067,55.23],[4.076,55.251],[4.07,55.269],[4.049,55.284],
  [4.022,55.297],[3.998,55.311],[3.977,55.325],[3.958,55.34],[3.936,55.355],[3.911,55.368],
  [3.881,55.379],[3.847,55.388],[3.809,55.395],[3.769,55.4],[3.731,55.405],[3.701,55.414],
  [3.682,55.43],[3.669,55.451],[3.655,55.473],[3.636,55.493],[3.61,55.508],[3.58,55.522],
  [3.553,55.539],[3.53,55.561],[3.509,55.589],[3.484,55.616],[3.449,55.633],[3.404,55.637],
  [3.351,55.626],[3.297,55.608],[3.245,55.589],[3.199,55.575],[3.157,55.569],[3.117,55.569],
  [3.078,55.572],[3.039,55.574],[3.0,55.574],[2.961,55.571],[2.922,55.565],[2.885,55.557],
  [2.849,55.547],[2.815,55.535],[2.782,55.524],[2.748,55.517],[2.711,55.516],[2.671,55.519],
  [2.63,55.522],[2.591,55.52],[2.556,55.514],[2.522,55.506],[2.487,55.5],[2.447,55.498],
  [2.401,55.499],[2.352,55.502],[2.304,55.502],[2.259,55.5],[2.214,55.496],[2.172,55.489],
  [2.134,55.48],[2.103,55.466],[2.082,55.448],[2.066,55.428],[2.046,55.411],[2.015,55.398],
  [1.976,55.388],[1.935,55.379],[1.901,55.366],[1.877,55.35],[1.86,55.332],[1.842,55.314],
  [1.821,55.297],[1.799,55.28],[1.781,55.263],[1.769,55.244],[1.764,55.224],[1.763,55.204],
  [1.768,55.183],[1.779,55.163],[1.795,55.142],[1.811,55.122],[1.82,55.103],[1.82,55.086],
  [1.819,55.068],[1.827,55.051],[1.846,55.033],[1.867,55.016],[1.875,55.0],[1.866,54.984],
  [1.855,54.967],[1.866,54.951],[1.909,54.937],[1.972,54.925],[2.018,54.914],[2.013,54.899],
  [1.958,54.877],[1.885,54.852],[1.847,54.828],[1.873,54.814],[1.958,54.811],[2.06,54.814],
  [2.137,54.814],[2.169,54.806],[2.163,54.789],[2.144,54.768],[2.128,54.746],[2.116,54.725],
  [2.101,54.701],[2.082,54.674],[2.069,54.647],[2.074,54.626],[2.103,54.614],[2.15,54.61],
  [2.199,54.609],[2.241,54.605],[2.273,54.597],[2.301,54.587],[2.332,54.579],[2.369,54.574],
  [2.409,54.573],[2.449,54.573],[2.488,54.573],[2.522,54.57],[2.552,54.564],[2.577,54.552],
  [2.597,54.534],[2.616,54.512],[2.639,54.491],[2.667,54.474],[2.699,54.463],[2.733,54.452],
  [2.766,54.438],[2.8,54.422],[2.837,54.409],[2.877,54.402],[2.918,54.404],[2.96,54.411],
  [3.0,54.417],[3.04,54.422],[3.079,54.424],[3.118,54.428],[3.156,54.433],[3.195,54.435],
  [3.237,54.431],[3.282,54.422],[3.329,54.412],[3.375,54.408],[3.419,54.409],[3.463,54.41],
  [3.515,54.404],[3.575,54.391],[3.642,54.375],[3.704,54.366],[3.755,54.37],[3.793,54.385],
  [3.824,54.405],[3.853,54.425],[3.883,54.443],[3.912,54.461],[3.941,54.479],[3.974,54.494],
  [4.02,54.502],[4.079,54.506],[4.137,54.511],[4.174,54.526],[4.176,54.554],[4.145,54.593],
  [4.101,54.633],[4.067,54.668],[4.053,54.694],[4.052,54.715],[4.049,54.736],[4.037,54.758],
  [4.021,54.78],[4.013,54.799],[4.017,54.815],[4.027,54.83],[4.028,54.847],[4.011,54.865],
  [3.979,54.885],[3.947,54.903],[3.923,54.919],[3.91,54.934],[3.903,54.948],[3.901,54.961],
  [3.906,54.974],[3.923,54.987],[3.95,55.0]
],[
  [3.561,54.791],[3.553,54.78],[3.525,54.774],[3.506,54.764],[3.472,54.761],[3.438,54.756],
  [3.397,54.753],[3.364,54.761],[3.326,54.766],[3.31,54.778],[3.304,54.79],[3.303,54.802],
  [3.316,54.812],[3.323,54.823],[3.34,54.833],[3.369,54.84],[3.403,54.843],[3.438,54.847],
  [3.474,54.845],[3.511,54.843],[3.556,54.84],[3.577,54.828],[3.572,54.813],[3.563,54.802],
  [3.561,54.791]
]],[[
  [2.042,55.505],[2.032,55.515],[2.051,55.527],[2.025,55.536],[1.992,55.541],[1.959,55.543],
  [1.942,55.55],[1.913,55.55],[1.888,55.55],[1.87,55.561],[1.844,55.558],[1.813,55.571],
  [1.774,55.577],[1.744,55.57],[1.727,55.559],[1.695,55.555],[1.687,55.543],[1.655,55.537],
  [1.649,55.526],[1.651,55.515],[1.662,55.505],[1.676,55.496],[1.692,55.488],[1.69,55.478],
  [1.696,55.468],[1.713,55.46],[1.743,55.458],[1.767,55.454],[1.786,55.445],[1.814,55.441],
  [1.844,55.442],[1.874,55.44],[1.906,55.44],[1.936,55.444],[1.952,55.454],[1.974,55.461],
  [2.003,55.466],[2.013,55.475],[2.025,55.485],[2.033,55.494],[2.042,55.505]
]]]}
