name,shin_cm,thigh_cm,torso_cm,foot_cm,body_kg,bar_kg,ankle_deg,knee_deg,hip_deg
Ana,42,38,54,25,70,80,36,145,135
Ben,40,48,46,25,70,80,36,145,135
