name,ra,dec,group
ELAIS-S1,9.45,-44.0,deep
XMM-LSS,35.71,-4.75,deep
CDFS,53.13,-28.1,deep
COSMOS,150.1,2.18,deep
S66-00,0.0,-66,wide
S66-01,15.0,-66,wide
S66-02,30.0,-66,wide
S66-03,45.0,-66,wide
S66-04,60.0,-66,wide
S66-05,75.0,-66,wide
S66-06,90.0,-66,wide
S66-07,105.0,-66,wide
S66-08,120.0,-66,wide
S66-09,135.0,-66,wide
S66-10,150.0,-66,wide
S66-11,165.0,-66,wide
S66-12,180.0,-66,wide
S66-13,195.0,-66,wide
S66-14,210.0,-66,wide
S66-15,225.0,-66,wide
S66-16,240.0,-66,wide
S66-17,255.0,-66,wide
S66-18,270.0,-66,wide
S66-19,285.0,-66,wide
S66-20,300.0,-66,wide
S66-21,315.0,-66,wide
S66-22,330.0,-66,wide
S66-23,345.0,-66,wide
S60-00,0.0,-60,wide
S60-01,12.0,-60,wide
S60-02,24.0,-60,wide
S60-03,36.0,-60,wide
S60-04,48.0,-60,wide
S60-05,60.0,-60,wide
S60-06,72.0,-60,wide
S60-07,84.0,-60,wide
S60-08,96.0,-60,wide
S60-09,108.0,-60,wide
S60-10,120.0,-60,wide
S60-11,132.0,-60,wide
S60-12,144.0,-60,wide
S60-13,156.0,-60,wide
S60-14,168.0,-60,wide
S60-15,180.0,-60,wide
S60-16,192.0,-60,wide
S60-17,204.0,-60,wide
S60-18,216.0,-60,wide
S60-19,228.0,-60,wide
S60-20,240.0,-60,wide
S60-21,252.0,-60,wide
S60-22,264.0,-60,wide
S60-23,276.0,-60,wide
S60-24,288.0,-60,wide
S60-25,300.0,-60,wide
S60-26,312.0,-60,wide
S60-27,324.0,-60,wide
S60-28,336.0,-60,wide
S60-29,348.0,-60,wide
S54-00,0.0,-54,wide
S54-01,10.3,-54,wide
S54-02,20.6,-54,wide
S54-03,30.9,-54,wide
S54-04,41.1,-54,wide
S54-05,51.4,-54,wide
S54-06,61.7,-54,wide
S54-07,72.0,-54,wide
S54-08,82.3,-54,wide
S54-09,92.6,-54,wide
S54-10,102.9,-54,wide
S54-11,113.1,-54,wide
S54-12,123.4,-54,wide
S54-13,133.7,-54,wide
S54-14,144.0,-54,wide
S54-15,154.3,-54,wide
S54-16,164.6,-54,wide
S54-17,174.9,-54,wide
S54-18,185.1,-54,wide
S54-19,195.4,-54,wide
S54-20,205.7,-54,wide
S54-21,216.0,-54,wide
S54-22,226.3,-54,wide
S54-23,236.6,-54,wide
S54-24,246.9,-54,wide
S54-25,257.1,-54,wide
S54-26,267.4,-54,wide
S54-27,277.7,-54,wide
S54-28,288.0,-54,wide
S54-29,298.3,-54,wide
S54-30,308.6,-54,wide
S54-31,318.9,-54,wide
S54-32,329.1,-54,wide
S54-33,339.4,-54,wide
S54-34,349.7,-54,wide
S48-00,0.0,-48,wide
S48-01,9.0,-48,wide
S48-02,18.0,-48,wide
S48-03,27.0,-48,wide
S48-04,36.0,-48,wide
S48-05,45.0,-48,wide
S48-06,54.0,-48,wide
S48-07,63.0,-48,wide
S48-08,72.0,-48,wide
S48-09,81.0,-48,wide
S48-10,90.0,-48,wide
S48-11,99.0,-48,wide
S48-12,108.0,-48,wide
S48-13,117.0,-48,wide
S48-14,126.0,-48,wide
S48-15,135.0,-48,wide
S48-16,144.0,-48,wide
S48-17,153.0,-48,wide
S48-18,162.0,-48,wide
S48-19,171.0,-48,wide
S48-20,180.0,-48,wide
S48-21,189.0,-48,wide
S48-22,198.0,-48,wide
S48-23,207.0,-48,wide
S48-24,216.0,-48,wide
S48-25,225.0,-48,wide
S48-26,234.0,-48,wide
S48-27,243.0,-48,wide
S48-28,252.0,-48,wide
S48-29,261.0,-48,wide
S48-30,270.0,-48,wide
S48-31,279.0,-48,wide
S48-32,288.0,-48,wide
S48-33,297.0,-48,wide
S48-34,306.0,-48,wide
S48-35,315.0,-48,wide
S48-36,324.0,-48,wide
S48-37,333.0,-48,wide
S48-38,342.0,-48,wide
S48-39,351.0,-48,wide
S42-00,0.0,-42,wide
S42-01,8.0,-42,wide
S42-02,16.0,-42,wide
S42-03,24.0,-42,wide
S42-04,32.0,-42,wide
S42-05,40.0,-42,wide
S42-06,48.0,-42,wide
S42-07,56.0,-42,wide
S42-08,64.0,-42,wide
S42-09,72.0,-42,wide
S42-10,80.0,-42,wide
S42-11,88.0,-42,wide
S42-12,96.0,-42,wide
S42-13,104.0,-42,wide
S42-14,112.0,-42,wide
S42-15,120.0,-42,wide
S42-16,128.0,-42,wide
S42-17,136.0,-42,wide
S42-18,144.0,-42,wide
S42-19,152.0,-42,wide
S42-20,160.0,-42,wide
S42-21,168.0,-42,wide
S42-22,176.0,-42,wide
S42-23,184.0,-42,wide
S42-24,192.0,-42,wide
S42-25,200.0,-42,wide
S42-26,208.0,-42,wide
S42-27,216.0,-42,wide
S42-28,224.0,-42,wide
S42-29,232.0,-42,wide
S42-30,240.0,-42,wide
S42-31,248.0,-42,wide
S42-32,256.0,-42,wide
S42-33,264.0,-42,wide
S42-34,272.0,-42,wide
S42-35,280.0,-42,wide
S42-36,288.0,-42,wide
S42-37,296.0,-42,wide
S42-38,304.0,-42,wide
S42-39,312.0,-42,wide
S42-40,320.0,-42,wide
S42-41,328.0,-42,wide
S42-42,336.0,-42,wide
S42-43,344.0,-42,wide
S42-44,352.0,-42,wide
S36-00,0.0,-36,wide
S36-01,7.3,-36,wide
S36-02,14.7,-36,wide
S36-03,22.0,-36,wide
S36-04,29.4,-36,wide
S36-05,36.7,-36,wide
S36-06,44.1,-36,wide
S36-07,51.4,-36,wide
S36-08,58.8,-36,wide
S36-09,66.1,-36,wide
S36-10,73.5,-36,wide
S36-11,80.8,-36,wide
S36-12,88.2,-36,wide
S36-13,95.5,-36,wide
S36-14,102.9,-36,wide
S36-15,110.2,-36,wide
S36-16,117.6,-36,wide
S36-17,124.9,-36,wide
S36-18,132.2,-36,wide
S36-19,139.6,-36,wide
S36-20,146.9,-36,wide
S36-21,154.3,-36,wide
S36-22,161.6,-36,wide
S36-23,169.0,-36,wide
S36-24,176.3,-36,wide
S36-25,183.7,-36,wide
S36-26,191.0,-36,wide
S36-27,198.4,-36,wide
S36-28,205.7,-36,wide
S36-29,213.1,-36,wide
S36-30,220.4,-36,wide
S36-31,227.8,-36,wide
S36-32,235.1,-36,wide
S36-33,242.4,-36,wide
S36-34,249.8,-36,wide
S36-35,257.1,-36,wide
S36-36,264.5,-36,wide
S36-37,271.8,-36,wide
S36-38,279.2,-36,wide
S36-39,286.5,-36,wide
S36-40,293.9,-36,wide
S36-41,301.2,-36,wide
S36-42,308.6,-36,wide
S36-43,315.9,-36,wide
S36-44,323.3,-36,wide
S36-45,330.6,-36,wide
S36-46,338.0,-36,wide
S36-47,345.3,-36,wide
S36-48,352.7,-36,wide
S30-00,0.0,-30,wide
S30-01,6.9,-30,wide
S30-02,13.8,-30,wide
S30-03,20.8,-30,wide
S30-04,27.7,-30,wide
S30-05,34.6,-30,wide
S30-06,41.5,-30,wide
S30-07,48.5,-30,wide
S30-08,55.4,-30,wide
S30-09,62.3,-30,wide
S30-10,69.2,-30,wide
S30-11,76.2,-30,wide
S30-12,83.1,-30,wide
S30-13,90.0,-30,wide
S30-14,96.9,-30,wide
S30-15,103.8,-30,wide
S30-16,110.8,-30,wide
S30-17,117.7,-30,wide
S30-18,124.6,-30,wide
S30-19,131.5,-30,wide
S30-20,138.5,-30,wide
S30-21,145.4,-30,wide
S30-22,152.3,-30,wide
S30-23,159.2,-30,wide
S30-24,166.2,-30,wide
S30-25,173.1,-30,wide
S30-26,180.0,-30,wide
S30-27,186.9,-30,wide
S30-28,193.8,-30,wide
S30-29,200.8,-30,wide
S30-30,207.7,-30,wide
S30-31,214.6,-30,wide
S30-32,221.5,-30,wide
S30-33,228.5,-30,wide
S30-34,235.4,-30,wide
S30-35,242.3,-30,wide
S30-36,249.2,-30,wide
S30-37,256.2,-30,wide
S30-38,263.1,-30,wide
S30-39,270.0,-30,wide
S30-40,276.9,-30,wide
S30-41,283.8,-30,wide
S30-42,290.8,-30,wide
S30-43,297.7,-30,wide
S30-44,304.6,-30,wide
S30-45,311.5,-30,wide
S30-46,318.5,-30,wide
S30-47,325.4,-30,wide
S30-48,332.3,-30,wide
S30-49,339.2,-30,wide
S30-50,346.2,-30,wide
S30-51,353.1,-30,wide
S24-00,0.0,-24,wide
S24-01,6.5,-24,wide
S24-02,13.1,-24,wide
S24-03,19.6,-24,wide
S24-04,26.2,-24,wide
S24-05,32.7,-24,wide
S24-06,39.3,-24,wide
S24-07,45.8,-24,wide
S24-08,52.4,-24,wide
S24-09,58.9,-24,wide
S24-10,65.5,-24,wide
S24-11,72.0,-24,wide
S24-12,78.5,-24,wide
S24-13,85.1,-24,wide
S24-14,91.6,-24,wide
S24-15,98.2,-24,wide
S24-16,104.7,-24,wide
S24-17,111.3,-24,wide
S24-18,117.8,-24,wide
S24-19,124.4,-24,wide
S24-20,130.9,-24,wide
S24-21,137.5,-24,wide
S24-22,144.0,-24,wide
S24-23,150.5,-24,wide
S24-24,157.1,-24,wide
S24-25,163.6,-24,wide
S24-26,170.2,-24,wide
S24-27,176.7,-24,wide
S24-28,183.3,-24,wide
S24-29,189.8,-24,wide
S24-30,196.4,-24,wide
S24-31,202.9,-24,wide
S24-32,209.5,-24,wide
S24-33,216.0,-24,wide
S24-34,222.5,-24,wide
S24-35,229.1,-24,wide
S24-36,235.6,-24,wide
S24-37,242.2,-24,wide
S24-38,248.7,-24,wide
S24-39,255.3,-24,wide
S24-40,261.8,-24,wide
S24-41,268.4,-24,wide
S24-42,274.9,-24,wide
S24-43,281.5,-24,wide
S24-44,288.0,-24,wide
S24-45,294.5,-24,wide
S24-46,301.1,-24,wide
S24-47,307.6,-24,wide
S24-48,314.2,-24,wide
S24-49,320.7,-24,wide
S24-50,327.3,-24,wide
S24-51,333.8,-24,wide
S24-52,340.4,-24,wide
S24-53,346.9,-24,wide
S24-54,353.5,-24,wide
S18-00,0.0,-18,wide
S18-01,6.3,-18,wide
S18-02,12.6,-18,wide
S18-03,18.9,-18,wide
S18-04,25.3,-18,wide
S18-05,31.6,-18,wide
S18-06,37.9,-18,wide
S18-07,44.2,-18,wide
S18-08,50.5,-18,wide
S18-09,56.8,-18,wide
S18-10,63.2,-18,wide
S18-11,69.5,-18,wide
S18-12,75.8,-18,wide
S18-13,82.1,-18,wide
S18-14,88.4,-18,wide
S18-15,94.7,-18,wide
S18-16,101.1,-18,wide
S18-17,107.4,-18,wide
S18-18,113.7,-18,wide
S18-19,120.0,-18,wide
S18-20,126.3,-18,wide
S18-21,132.6,-18,wide
S18-22,138.9,-18,wide
S18-23,145.3,-18,wide
S18-24,151.6,-18,wide
S18-25,157.9,-18,wide
S18-26,164.2,-18,wide
S18-27,170.5,-18,wide
S18-28,176.8,-18,wide
S18-29,183.2,-18,wide
S18-30,189.5,-18,wide
S18-31,195.8,-18,wide
S18-32,202.1,-18,wide
S18-33,208.4,-18,wide
S18-34,214.7,-18,wide
S18-35,221.1,-18,wide
S18-36,227.4,-18,wide
S18-37,233.7,-18,wide
S18-38,240.0,-18,wide
S18-39,246.3,-18,wide
S18-40,252.6,-18,wide
S18-41,258.9,-18,wide
S18-42,265.3,-18,wide
S18-43,271.6,-18,wide
S18-44,277.9,-18,wide
S18-45,284.2,-18,wide
S18-46,290.5,-18,wide
S18-47,296.8,-18,wide
S18-48,303.2,-18,wide
S18-49,309.5,-18,wide
S18-50,315.8,-18,wide
S18-51,322.1,-18,wide
S18-52,328.4,-18,wide
S18-53,334.7,-18,wide
S18-54,341.1,-18,wide
S18-55,347.4,-18,wide
S18-56,353.7,-18,wide
S12-00,0.0,-12,wide
S12-01,6.1,-12,wide
S12-02,12.2,-12,wide
S12-03,18.3,-12,wide
S12-04,24.4,-12,wide
S12-05,30.5,-12,wide
S12-06,36.6,-12,wide
S12-07,42.7,-12,wide
S12-08,48.8,-12,wide
S12-09,54.9,-12,wide
S12-10,61.0,-12,wide
S12-11,67.1,-12,wide
S12-12,73.2,-12,wide
S12-13,79.3,-12,wide
S12-14,85.4,-12,wide
S12-15,91.5,-12,wide
S12-16,97.6,-12,wide
S12-17,103.7,-12,wide
S12-18,109.8,-12,wide
S12-19,115.9,-12,wide
S12-20,122.0,-12,wide
S12-21,128.1,-12,wide
S12-22,134.2,-12,wide
S12-23,140.3,-12,wide
S12-24,146.4,-12,wide
S12-25,152.5,-12,wide
S12-26,158.6,-12,wide
S12-27,164.7,-12,wide
S12-28,170.8,-12,wide
S12-29,176.9,-12,wide
S12-30,183.1,-12,wide
S12-31,189.2,-12,wide
S12-32,195.3,-12,wide
S12-33,201.4,-12,wide
S12-34,207.5,-12,wide
S12-35,213.6,-12,wide
S12-36,219.7,-12,wide
S12-37,225.8,-12,wide
S12-38,231.9,-12,wide
S12-39,238.0,-12,wide
S12-40,244.1,-12,wide
S12-41,250.2,-12,wide
S12-42,256.3,-12,wide
S12-43,262.4,-12,wide
S12-44,268.5,-12,wide
S12-45,274.6,-12,wide
S12-46,280.7,-12,wide
S12-47,286.8,-12,wide
S12-48,292.9,-12,wide
S12-49,299.0,-12,wide
S12-50,305.1,-12,wide
S12-51,311.2,-12,wide
S12-52,317.3,-12,wide
S12-53,323.4,-12,wide
S12-54,329.5,-12,wide
S12-55,335.6,-12,wide
S12-56,341.7,-12,wide
S12-57,347.8,-12,wide
S12-58,353.9,-12,wide
S06-00,0.0,-6,wide
S06-01,6.0,-6,wide
S06-02,12.0,-6,wide
S06-03,18.0,-6,wide
S06-04,24.0,-6,wide
S06-05,30.0,-6,wide
S06-06,36.0,-6,wide
S06-07,42.0,-6,wide
S06-08,48.0,-6,wide
S06-09,54.0,-6,wide
S06-10,60.0,-6,wide
S06-11,66.0,-6,wide
S06-12,72.0,-6,wide
S06-13,78.0,-6,wide
S06-14,84.0,-6,wide
S06-15,90.0,-6,wide
S06-16,96.0,-6,wide
S06-17,102.0,-6,wide
S06-18,108.0,-6,wide
S06-19,114.0,-6,wide
S06-20,120.0,-6,wide
S06-21,126.0,-6,wide
S06-22,132.0,-6,wide
S06-23,138.0,-6,wide
S06-24,144.0,-6,wide
S06-25,150.0,-6,wide
S06-26,156.0,-6,wide
S06-27,162.0,-6,wide
S06-28,168.0,-6,wide
S06-29,174.0,-6,wide
S06-30,180.0,-6,wide
S06-31,186.0,-6,wide
S06-32,192.0,-6,wide
S06-33,198.0,-6,wide
S06-34,204.0,-6,wide
S06-35,210.0,-6,wide
S06-36,216.0,-6,wide
S06-37,222.0,-6,wide
S06-38,228.0,-6,wide
S06-39,234.0,-6,wide
S06-40,240.0,-6,wide
S06-41,246.0,-6,wide
S06-42,252.0,-6,wide
S06-43,258.0,-6,wide
S06-44,264.0,-6,wide
S06-45,270.0,-6,wide
S06-46,276.0,-6,wide
S06-47,282.0,-6,wide
S06-48,288.0,-6,wide
S06-49,294.0,-6,wide
S06-50,300.0,-6,wide
S06-51,306.0,-6,wide
S06-52,312.0,-6,wide
S06-53,318.0,-6,wide
S06-54,324.0,-6,wide
S06-55,330.0,-6,wide
S06-56,336.0,-6,wide
S06-57,342.0,-6,wide
S06-58,348.0,-6,wide
S06-59,354.0,-6,wide
S00-00,0.0,0,wide
S00-01,6.0,0,wide
S00-02,12.0,0,wide
S00-03,18.0,0,wide
S00-04,24.0,0,wide
S00-05,30.0,0,wide
S00-06,36.0,0,wide
S00-07,42.0,0,wide
S00-08,48.0,0,wide
S00-09,54.0,0,wide
S00-10,60.0,0,wide
S00-11,66.0,0,wide
S00-12,72.0,0,wide
S00-13,78.0,0,wide
S00-14,84.0,0,wide
S00-15,90.0,0,wide
S00-16,96.0,0,wide
S00-17,102.0,0,wide
S00-18,108.0,0,wide
S00-19,114.0,0,wide
S00-20,120.0,0,wide
S00-21,126.0,0,wide
S00-22,132.0,0,wide
S00-23,138.0,0,wide
S00-24,144.0,0,wide
S00-25,150.0,0,wide
S00-26,156.0,0,wide
S00-27,162.0,0,wide
S00-28,168.0,0,wide
S00-29,174.0,0,wide
S00-30,180.0,0,wide
S00-31,186.0,0,wide
S00-32,192.0,0,wide
S00-33,198.0,0,wide
S00-34,204.0,0,wide
S00-35,210.0,0,wide
S00-36,216.0,0,wide
S00-37,222.0,0,wide
S00-38,228.0,0,wide
S00-39,234.0,0,wide
S00-40,240.0,0,wide
S00-41,246.0,0,wide
S00-42,252.0,0,wide
S00-43,258.0,0,wide
S00-44,264.0,0,wide
S00-45,270.0,0,wide
S00-46,276.0,0,wide
S00-47,282.0,0,wide
S00-48,288.0,0,wide
S00-49,294.0,0,wide
S00-50,300.0,0,wide
S00-51,306.0,0,wide
S00-52,312.0,0,wide
S00-53,318.0,0,wide
S00-54,324.0,0,wide
S00-55,330.0,0,wide
S00-56,336.0,0,wide
S00-57,342.0,0,wide
S00-58,348.0,0,wide
S00-59,354.0,0,wide
