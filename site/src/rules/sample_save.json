{"game":{"world":{"number":314,"strong":"plankton","strong_gain":15,"mild":"shade","mild_gain":11,"harmful":"minerals","loss":13,"pair":{"first":"snails","second":"moonlight"},"pair_gain":20,"sunny":"top","luck":[[-3,3,5,-6,4,1,-3,-2,1,-9,1,-5],[-2,2,2,11,3,2,3,0,2,5,0,2],[-6,4,1,-5,-4,2,-4,4,9,4,0,-8]]},"plans":[{"mixes":[{"given":[true,false,false,false,false,false,false]},{"given":[false,true,false,false,false,false,false]},{"given":[false,false,true,false,false,false,false]},{"given":[false,false,false,true,false,false,false]},{"given":[false,false,false,false,true,false,false]},{"given":[false,false,false,false,false,true,false]},{"given":[false,false,false,false,false,false,true]},{"given":[false,false,false,false,false,false,false]},{"given":[false,false,false,false,false,false,false]},{"given":[false,false,false,false,false,false,false]},{"given":[false,false,false,false,false,false,false]},{"given":[false,false,false,false,false,false,false]}]}],"report":{"theory":{"roles":[null,null,null,"helps",null,null,null]},"recipe":{"given":[false,false,false,true,false,false,false]}}},"draft":{"mixes":[{"given":[false,false,false,false,false,true,false]},{"given":[false,false,false,false,false,false,false]},{"given":[false,false,false,false,false,false,false]},{"given":[false,false,false,false,false,false,false]},{"given":[false,false,false,false,false,false,false]},{"given":[false,false,false,false,false,false,false]},{"given":[false,false,false,false,false,false,false]},{"given":[false,false,false,false,false,false,false]},{"given":[false,false,false,false,false,false,false]},{"given":[false,false,false,false,false,false,false]},{"given":[false,false,false,false,false,false,false]},{"given":[false,false,false,false,false,false,false]}]},"theory":{"roles":[null,null,null,"helps",null,null,null]},"recipe":{"given":[false,false,false,true,false,false,false]}}
