.push { min-height: 52px; border-radius: 14px; font-size: 1.2rem; font-weight: 700; }
