probe,channel,effective,offset,scale,note
101,0,2026-01-15,-0.5,0.001,methane in %
101,0,2026-03-02,-0.45,0.00102,methane in % after recalibration
101,1,2026-01-15,0,0.0008,carbon dioxide in %
