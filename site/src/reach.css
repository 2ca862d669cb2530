text { fill: #272c52; font-size: 15px; font-weight: 600; text-anchor: middle; opacity: 0.7 }
